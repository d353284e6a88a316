// Pictures of the reign's own dogs, each under the name that it goes by.
import ../art/pictures { InTheYard, Painting }
import ../reign
import ../rules/breeding { Dog }
import ../rules/realm { Sitting }

pub view InTheFlesh(dog: Dog) {
  <InTheYard looks={dog.looks} name={reign.name_of(dog)} coat={dog.coat}/>
}

// `children` is drawn over the paint.
pub view PortraitOf(sitting: Sitting, is_corrected: Bool = false, children: view()) {
  <Painting
    portrait={reign.picture(sitting, is_corrected)}
    name={reign.name_of(sitting.sitter)}
    coat={sitting.sitter.coat}
  >
    children()
  </Painting>
}
