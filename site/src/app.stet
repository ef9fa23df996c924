view Page() {
  <main class="flow"><h1>"A Pan of Ice"</h1></main>
}
