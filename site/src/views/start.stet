import icons { Icon }
import uploads
import ../rules/file_text { Source }
import ../rules/search
import ../sample
import ../session
import ./layers { Layers }

// The page works this example out itself, as it would any cell.
const example = "Ren%26Atilde%3B%26copy%3Be"

pub view Start() {
  <main class="start">
    <div class="stack">
      <h1>"Get your " <em>"accents"</em> " back."</h1>
      <p class="lead">
        "Paste a list that a migration has scrambled. This page works out what happened to each cell, "
        "undoes it layer by layer, and changes only what you approve."
      </p>
      <PasteForm/>
    </div>
    <aside class="example" aria-label="An example">
      <h2>"One name, three migrations"</h2>
      if search.best_repairs(example).first() is some(cure) { <Layers cure={cure}/> }
    </aside>
    <Promises/>
  </main>
}

view PasteForm() {
  var problem: Text? = none

  action open_file(files: List<File>) {
    restart if running

    file = files.first() else return
    name = Files.name(file)
    bytes = await Files.read_bytes(file) else {
      @problem = "{name} couldn’t be read."
      return
    }

    match file_text.decode(bytes, file_name: name) {
      none => @problem = "{name} isn’t a text file. Save it as CSV, or paste its cells."
      some(opened) if opened.text.is_blank() => @problem = "{name} is empty."
      some(opened) => session.examine(opened)
    }
  }

  <form class="stack" on.submit={session.examine(Source.pasted(session.draft))}>
    // This isn't a DropZone, which takes pasted files too, since a spreadsheet puts a picture of
    // the copied cells on the clipboard beside their text.
    <textarea
      aria-label="Your list"
      placeholder="Paste spreadsheet cells, CSV or plain lines here, or drop a file"
      spellcheck="false"
      autofocus
      value={session.draft}
      on.input={session.set_draft(value)}
      on.drop={open_file(event.files)}
    ></textarea>
    if @problem is some(problem) { <p class="verdict tone-garbled" role="alert">{problem}</p> }
    <div class="row">
      <button class="primary" disabled={session.draft.is_blank()}>"Find the damage"</button>
      <uploads.FileButton multiple={false} on.files={open_file(value)}>
        "Open a file"
      </uploads.FileButton>
      <button type="button" on.click={session.examine(Source.pasted(sample.list))}>
        "Try a sample list"
      </button>
      if not session.surveyed.sheet.pasted.is_empty() {
        <button type="button" class="link" on.click={session.resume()}>"Back to my review"</button>
      }
    </div>
  </form>
}

view Promises() {
  <ul class="promises">
    <li>
      <h2><Icon name={icons.repeat}/>"Exact, or not offered"</h2>
      <p>"Doing the damage again has to give back the very text that you pasted."</p>
    </li>
    <li>
      <h2><Icon name={icons.flag}/>"Nothing invented"</h2>
      <p>"A character that was lost outright is flagged for you, and never guessed."</p>
    </li>
    <li>
      <h2><Icon name={icons.shield_check}/>"The rest stays put"</h2>
      <p>"Cells outside the groups that you approve come out just as they went in."</p>
    </li>
  </ul>
}
