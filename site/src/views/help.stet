import widgets/dialog
import widgets/shortcuts
import ../state/commands

pub view Help() {
  <dialog.Dialog aria-labelledby="help-title" on.close={commands.close_help()}>
    <h2 id="help-title">"How it works"</h2>
    <p>
      "Draw between the mirrors, and every other cell shows a reflection of a reflection. "
      "If you stray past a mirror, your pen bounces back in."
    </p>
    <p>
      "Each bounce adds that mirror's delay, and turns the color by its tint. "
      "A copy arrives by its quickest route, and there are 60 frames to a second. "
      "Once the slowest has caught up, the shapes are perfectly symmetrical."
    </p>
    <p>"Erase this ink takes out all that you drew in the chosen ink, and the time it took."</p>
    <p>"Save picture keeps the finished pattern, and Save movie keeps the whole ripple."</p>
    <shortcuts.Sheet class="wide-only" commands={commands.all}/>
    <footer><button class="primary" on.click={commands.close_help()}>"Got it"</button></footer>
  </dialog.Dialog>
}
