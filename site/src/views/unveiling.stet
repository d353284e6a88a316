// Our dog's portrait is finished, and can be studied before it's sent.
import ../reign
import ../rules/realm { Sitting }
import ./scene { Onward, Scene }
import ./studio { Studio }

pub view Unveiling(sitting: Sitting) {
  live surname = sitting.painter.surname

  <Scene
    title="{@surname} unveils the portrait"
    lead="You know {reign.name_of(sitting.sitter)} better than that. Mark what's wrong, for {@surname} does the same to every sitter."
  >
    <Studio sittings={reign.game.studies_of(sitting.painter).reversed()}/>
    <Onward
      label="Send it to the courts"
      prompt="Your marks stay in your notebook. The courts get the portrait as it was painted."
      on.go={reign.play(:send_portrait)}
    />
  </Scene>
}
