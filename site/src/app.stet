// The page's layout.
import widgets/toasts
import widgets/tooltips
import ./band { Band }
import ./keys
import ./pond_view { PondView }
import ./selection { PassageControls }
import ./settings { Settings }
import ./speaker { Speaker, WebAudio }
import ./stones { Caption }
import ./studio
import ./timeline { Timeline }
import ./toolbar { Toolbar }
import ./transport { Transport }

with Speaker = WebAudio {}

// Storage is written in two places: `save` writes the player's pond, and `keep` the earlier ones.
claim never uses Storage.set except [studio.save, studio.keep]

// A pond is saved only by Undo, Redo and `apply`, which changes the pond or opens another.
claim never uses studio.save except [studio.apply, studio.undo, studio.redo]

// Only changing the pond or opening another alters the list of earlier ponds.
claim never uses studio.keep except [studio.apply]

view Page() {
  <main class="dark" on.keydown={keys.press(event)}>
    <header class="masthead">
      <hgroup>
        <h1>"The Frog Who Prefers " <em>"Backward"</em></h1>
        <p>
          "Back if the pad is free, forward if it isn’t, and otherwise a rest. Every landing is a note."
        </p>
      </hgroup>
      <Toolbar/>
    </header>
    <section class="stage" aria-label="The pond">
      <PondView/>
      <div class="deck"><Transport/><Caption/></div>
      <Timeline/>
      <PassageControls/>
    </section>
    <div class="workbench"><Band/><Settings/></div>
    <toasts.ToastList/>
    <tooltips.Tooltips/>
  </main>
}
