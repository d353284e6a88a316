import ./art/pictures { InTheFlesh, Painting }
import ./art/spaniel { Tracing }
import ./art/studios { Pigments }
import ./rules/breeding { Coat, Dog }
import ./rules/houses { Painter }
import ./rules/judging { Portrait }
import ./rules/looks { Looks }

const samples: List<Looks> = [
  Looks { ears: 10, muzzle: 7, jaw: 2, eyes: 9, brow: 8, figure: 7 },
  Looks { ears: 16, muzzle: 16, jaw: 16, eyes: 16, brow: 16, figure: 16 },
  Looks { ears: 0, muzzle: 0, jaw: 0, eyes: 0, brow: 0, figure: 0 },
  Looks { ears: 5, muzzle: 3, jaw: 9, eyes: 13, brow: 12, figure: 12 },
  Looks { ears: 13, muzzle: 12, jaw: 5, eyes: 5, brow: 3, figure: 3 },
]

view Page() {
  <Pigments/>
  <main class="gallery">
    for i, looks in samples key i {
      <Painting
        portrait={Portrait { painter: Painter.all[i], looks }}
        name="Bijou"
        coat={Coat.all[i]}
      >
        if i == 4 { <Tracing looks={samples[0]}/> }
      </Painting>
    }
    for i, looks in samples key i {
      <InTheFlesh dog={Dog { name: "Bijou", sex: :male, coat: Coat.all[5 - i], looks }}/>
    }
  </main>
}
