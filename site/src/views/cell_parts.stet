// The pieces that several views show about a cell.
import ../rules/finding { Finding }
import ../session

pub view CellPlace(index: Size, ...button) {
  <button
    class="link place"
    data-tip="Show the working for this cell, or correct it"
    on.click={session.inspect(index)}
    ...
  >
    {session.place_name(index)}
  </button>
}

pub view Warnings(found: Finding) {
  if found.doubt is some(doubt) { <span class="badge warning">{doubt.label}</span> }
  if found.flag is some(flag) { <span class="badge warning">{flag.label}</span> }
}
