import widgets/dialog
import widgets/shortcuts
import ../state/commands

pub view Help() {
  <dialog.Dialog aria-label="Help" on.close={commands.show_help(false)}>
    <h2 tabindex="-1" autofocus>"How a mola is cut"</h2>
    <p>
      "The Guna of Panama make molas by reverse appliqué. Cloths of several colors are basted in a "
      "stack. The top one is cut, and its edges are turned under and sewn, to show the cloth below. "
      "That one is then cut inside the opening, and so on down."
    </p>
    <ol>
      <li>
        <b>"Design. "</b>
        "Draw shapes, and give each its channels. What you draw is the folded edge, as it will be seen."
      </li>
      <li>
        <b>"Step through. "</b>
        "Watch each cut, fold and seam, layer by layer or shape by shape. Playing stops before a "
        "cut that would leave too little to hem."
      </li>
      <li>
        <b>"Print guides. "</b>
        "Each layer has a guide at full size, with its cutting and folding lines. A large one "
        "takes several sheets, which you line up by their marks."
      </li>
    </ol>
    <h3>"Keys that work now"</h3>
    <shortcuts.Sheet commands={commands.available}/>
    <footer><button on.click={commands.show_help(false)}>"Close"</button></footer>
  </dialog.Dialog>
}
