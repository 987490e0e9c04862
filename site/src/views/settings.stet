// The row above the review, where she goes back to her list or says how it's split.
import icons { Icon }
import ../rules/cell { Separator }
import ../session

pub view Settings() {
  <div class="row settings">
    <button class="ghost small" on.click={session.go_back()}>
      <Icon name={icons.arrow_left}/>"Change the list"
    </button>
    <label class="end">
      "Split at"
      <select value={session.surveyed.sheet.separator} on.change={session.split_at(value)}>
        for separator in Separator.all {
          <option value={separator.name}>{separator.label}</option>
        }
      </select>
    </label>
    <label>
      <input
        type="checkbox"
        checked={session.has_header}
        on.change={session.set_has_header(checked)}
      />
      "Row 1 names the columns"
    </label>
  </div>
}
