// A level or a season, and what the page can ask of either.
import ./advice { Advice, level_advice, season_advice }
import ./game { Game }
import ./phase { Phase }
import ./sea { Event, Sea }
import ./season { Season }

pub type Session = level(Game) | season(Season)

pub fn Session.sea(self) -> read Sea {
  match self {
    :level(game) => game.sea
    :season(season) => season.sea
  }
}

pub fn Session.phase(self) -> Phase {
  match self {
    :level(game) => game.phase
    :season(season) => season.phase()
  }
}

// A level has just the one party.
pub fn Session.party_number(self) -> Int {
  match self {
    :level(_) => 1
    :season(season) => season.party_number
  }
}

pub fn Session.seconds_over(self) -> F64 {
  match self {
    :level(game) => game.seconds_over()
    :season(season) => season.seconds_over()
  }
}

pub fn Session.has_room_for_all(self) -> Bool {
  match self {
    :level(game) => game.has_room_for_all()
    :season(season) => season.has_room_for_all()
  }
}

pub fn Session.advice(self) -> Advice {
  match self {
    :level(game) => level_advice(game)
    :season(season) => season_advice(season)
  }
}

pub fn Session.begin(edit self) {
  match edit self {
    :level(game) => game.begin()
    :season(season) => season.begin()
  }
}

pub fn Session.call_in(edit self) {
  match edit self {
    :level(game) => game.call_in()
    :season(season) => season.call_in()
  }
}

pub fn Session.tick(edit self, is_raised: Bool) -> List<Event> {
  match edit self {
    :level(game) => game.tick(is_raised)
    :season(season) => season.tick(is_raised)
  }
}
