import ./editor { Editor }
import ./lyric { Lyric }

view Page() {
  <main class="dark">
    <header>
      <h1>"Sing What I Type"</h1>
      <p>"Type a lullaby, play its melody, and the moon sings it."</p>
    </header>
    <section id="stage" aria-label="Sing">
      <Lyric/>
    </section>
    <section class="desk" aria-label="Write">
      <Editor/>
    </section>
  </main>
}
