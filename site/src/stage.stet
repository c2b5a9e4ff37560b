// Lays out where the song is sung: the moon, the lyric, the piano and their controls.
import ./controls { Controls, FitButton }
import ./dial { Dial }
import ./hints { hint }
import ./lyric { Lyric }
import ./moon { Moon }
import ./piano { Piano }
import ./recorder
import ./rewind { RewindButtons }
import ./songbook
import ./speaker
import ./voice_buttons { VoiceButtons }

pub view Stage() {
  if speaker.is_unavailable {
    <p class="alert warning">"There's no sound here. The voice needs Web Audio, and https."</p>
  }
  <div class="sky"><VoiceButtons/><Moon/><Dial/></div>
  <Lyric/>
  <div class="hints">
    <p>{hint(recorder.scope, songbook.has_tune)}</p>
    <div><FitButton/><RewindButtons/></div>
  </div>
  <Piano/>
  <Controls/>
}
