// The things that a newcomer can wish for, and that a night can plan to show.

pub table Kind | label: Str {
  planet       | "Planet"
  moon         | "Moon"
  star         | "Star"
  cluster      | "Star cluster"
  nebula       | "Nebula"
  galaxy       | "Galaxy"
  comet        | "Comet"
  passing      | "Meteor or satellite"
}

pub data Target { key id: Text, name: Text, kind: Kind }

// Every club starts with these. Saved wishes and nights refer to them by id, so an id must never be
// changed or removed.
pub const classics: List<Target> = [
  Target { id: "saturn", name: "Saturn's rings", kind: :planet },
  Target { id: "jupiter", name: "Jupiter's moons", kind: :planet },
  Target { id: "mars", name: "Mars", kind: :planet },
  Target { id: "venus", name: "Crescent Venus", kind: :planet },
  Target { id: "neptune", name: "Neptune", kind: :planet },
  Target { id: "moon", name: "Lunar craters", kind: :moon },
  Target { id: "andromeda", name: "Andromeda Galaxy", kind: :galaxy },
  Target { id: "whirlpool", name: "Whirlpool Galaxy", kind: :galaxy },
  Target { id: "orion", name: "Orion Nebula", kind: :nebula },
  Target { id: "ring", name: "Ring Nebula", kind: :nebula },
  Target { id: "pleiades", name: "Pleiades", kind: :cluster },
  Target { id: "hercules", name: "Hercules Cluster", kind: :cluster },
  Target { id: "albireo", name: "Albireo", kind: :star },
  Target { id: "comet", name: "A comet", kind: :comet },
  Target { id: "meteor", name: "A shooting star", kind: :passing },
  Target { id: "station", name: "The space station", kind: :passing },
]

// Its name as it reads after "You wanted to see".
pub fn Target.in_a_sentence(self) -> Text {
  match @id {
    "venus" => "the crescent Venus"
    "moon" => "the Moon's craters"
    "comet" | "meteor" | "station" => @name.lower_ascii()
    "andromeda" | "whirlpool" | "orion" | "ring" | "pleiades" | "hercules" => "the {@name}"
    else => @name
  }
}

pub fn classic(id: Str) -> Target? { classics.first_where(target => target.id == id) }

expect Set.of(classics.map(target => target.id)).size == classics.size
