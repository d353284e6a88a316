// Pictures of the reign's own dogs, each under the name that it goes by.
import ../art/pictures { InTheYard, Painting }
import ../art/spaniel { Tracing }
import ../reign
import ../rules/breeding { Dog }
import ../rules/realm { Sitting }

pub view InTheFlesh(dog: Dog) {
  <InTheYard looks={dog.looks} name={reign.name_of(dog)} coat={dog.coat}/>
}

pub view PortraitOf(sitting: Sitting, is_corrected: Bool = false) {
  <Painting
    portrait={reign.picture(sitting, is_corrected)}
    name={reign.name_of(sitting.sitter)}
    coat={sitting.sitter.coat}
  />
}

// A portrait with its real sitter's outline drawn over it.
pub view TracedPortraitOf(sitting: Sitting, is_corrected: Bool) {
  <Painting
    portrait={reign.picture(sitting, is_corrected)}
    name={reign.name_of(sitting.sitter)}
    coat={sitting.sitter.coat}
  >
    <Tracing looks={sitting.sitter.looks}/>
  </Painting>
}
