// The courts' dogs that the keeper knows by their portraits, and second opinions of them.
part of game

// A suitor in a year's offers, or a champion in the wagers. Only a champion has deductions.
// `second_painter` is whoever the keeper has sent to take another likeness.
pub data Candidate {
  key court: Court,
  dog: Dog,
  deductions: Deductions,
  year: Year,
  second_painter: Painter?,
}

// The portraits that there are of the dog, with the court's own first.
pub fn Candidate.sittings(self) -> List<Sitting> {
  var painters: List<Painter> = [@court.painter]
  if @second_painter is some(painter) { painters.push(painter) }
  painters.map(painter => Sitting { sitter: @dog, painter, year: @year })
}

// The dog that this court is putting forward now, if any.
pub fn Game.candidate(self, court: Court) -> Candidate? {
  Exhibit { dog, deductions } = match @stage {
    :offers(_, replies) => Exhibit {
      dog: try replies[Int(court)].suitor,
      deductions: Deductions {},
    }
    :wagers(contest) => contest.wagers[Int(court)].terms.champion
    else => return none
  }

  Candidate { court, dog, deductions, year: @year, second_painter: @second_painters.get(court) }
}

pub fn Game.candidates(self) -> List<Candidate> { Court.all.filter_map(court => @candidate(court)) }

fn Game.ask_second_opinion(edit self, court: Court, painter: Painter) {
  candidate = @candidate(court) else fail NotAllowed {}
  if candidate.second_painter is not none { fail NotAllowed {} }
  if painter == court.painter or @second_opinions_left == 0 { fail NotAllowed {} }

  @second_painters[court] = painter
  @second_opinions_left -= 1
}

// A candidate comes with its own court's portrait alone, whoever was sent to that court before.
pub proof fn candidates_come_with_one_portrait(before: Game, court: Court) {
  claim if before.after(:send_portrait) is some(game) and game.candidate(court) is some(candidate) {
    candidate.second_painter is none
  }
}
