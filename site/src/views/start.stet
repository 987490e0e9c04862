import icons { Icon }
import ../rules/search
import ../sample
import ../session
import ./layers { Layers }

// The page works this example out itself, as it would any cell.
const example = "Ren%26Atilde%3B%26copy%3Be"

pub view Start() {
  <main class="start">
    <div class="stack">
      <h1>"Get your " <em>"accents"</em> " back."</h1>
      <p class="lead">
        "Paste a list that a migration has scrambled. This page works out what happened to each cell, "
        "undoes it layer by layer, and changes only what you approve."
      </p>
      <PasteForm/>
    </div>
    <aside class="example" aria-label="An example">
      <h2>"One name, three migrations"</h2>
      if search.best_repairs(example).first() is some(cure) { <Layers cure={cure}/> }
    </aside>
    <Promises/>
  </main>
}

view PasteForm() {
  <form class="stack" on.submit={session.examine(session.draft)}>
    <textarea
      aria-label="Your list"
      placeholder="Paste cells from a spreadsheet, CSV, or one entry on each line"
      spellcheck="false"
      autofocus
      value={session.draft}
      on.input={session.set_draft(value)}
    ></textarea>
    <div class="row">
      <button class="primary" disabled={session.draft.is_blank()}>"Find the damage"</button>
      <button type="button" on.click={session.examine(sample.list)}>"Try a sample list"</button>
      if not session.surveyed.sheet.pasted.is_empty() {
        <button type="button" class="link" on.click={session.resume()}>"Back to my review"</button>
      }
    </div>
  </form>
}

view Promises() {
  <ul class="promises">
    <li>
      <h2><Icon name={icons.repeat}/>"Exact, or not offered"</h2>
      <p>"Doing the damage again has to give back the very text that you pasted."</p>
    </li>
    <li>
      <h2><Icon name={icons.flag}/>"Nothing invented"</h2>
      <p>"A character that was lost outright is flagged for you, and never guessed."</p>
    </li>
    <li>
      <h2><Icon name={icons.shield_check}/>"The rest stays put"</h2>
      <p>"Cells outside the groups that you approve come out just as they went in."</p>
    </li>
  </ul>
}
