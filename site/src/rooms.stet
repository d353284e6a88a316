// The palace's rooms, and which of them the keeper is in.
import ./reign

pub table Room | label: Str {
  kennel       | "Kennel"
  notebook     | "Notebook"
  pedigrees    | "Pedigrees"
}

pub var current = Room.kennel

pub fn enter(room: Room) { @current = room }

task begin_each_reign_in_the_kennel {
  restart on reign.has_begun, reign.number

  @current = :kennel
}
