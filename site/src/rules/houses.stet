// The courts of the world, and the painters who work for them.
import ./breeding { Coat }

pub table Painter | full_name: Str          | surname: Str {
  houndbein       | "Hans Houndbein"        | "Houndbein"
  van_tyke        | "Anthony van Tyke"      | "Van Tyke"
  perrazquez      | "Diego Perrázquez"      | "Perrázquez"
  le_bark         | "Élisabeth Le Bark"     | "Le Bark"
  cagnoleschi     | "Artemisia Cagnoleschi" | "Cagnoleschi"
}

pub table Court | title: Str    | ruler: Str        | painter: Painter | coat: Coat {
  schnauzburg   | "Schnauzburg" | "The Elector"     | :houndbein       | :liver
  barkendam     | "Barkendam"   | "The Stadtholder" | :van_tyke        | :tricolor
  perragon      | "Perragon"    | "The Infanta"     | :perrazquez      | :black_and_tan
  bellechien    | "Bellechien"  | "The Dauphine"    | :le_bark         | :lemon
  cucciola      | "Cucciola"    | "The Doge"        | :cagnoleschi     | :ruby
}

pub type House = ours | rival(Court)

pub const all_houses: List<House> = [House.ours] + Court.all.map(court => House.rival(court))

pub fn House.title(self) -> Str {
  match self {
    :ours => "Whitepaw"
    :rival(court) => court.title
  }
}
