// The pieces that several views show about a cell.
import ../rules/finding { Finding }
import ../session

pub view CellPlace(index: Size) {
  <span class="place">{session.place_name(index)}</span>
}

pub view Warnings(found: Finding) {
  if found.doubt is some(doubt) { <span class="badge warning">{doubt.label}</span> }
  if found.flag is some(flag) { <span class="badge warning">{flag.label}</span> }
}
