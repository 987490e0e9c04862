import test_tabs { BrowserTab, css, wait }
import ./helpers {
  approve_corrections, approve_misread, downloaded, exported, open_file, review, review_file,
  save_correction,
}
import ./rules/code_page { CodePage }

with test_tabs

// Both lists have the same two groups however they're split, so a stale choice would show.
table Paste | misread: Str | name: Str | escaped: Str | firm: Str {
  first     | "ZoÃ«"       | "Zoë"     | "A%26B"      | "A&B"
  second    | "JosÃ©"      | "José"    | "C%26D"      | "C&D"
}

// What the person has in front of her, and has chosen about it.
data Model {
  list: Paste,
  is_split: Bool = true,
  approves_misread: Bool = false,
  approves_escaped: Bool = false,
  skips_misread: Bool = false,
  corrects_escaped: Bool = false,
  approves_corrections: Bool = false,
  saves_as_latin_1: Bool = false,
}

fn Model.exported(self) -> Text {
  name = if @approves_misread and not @skips_misread { @list.name } else { @list.misread }
  if @approves_corrections { return "{name},x\nE,y" }
  is_repaired = @approves_escaped and not @corrects_escaped
  "{name},x\n{if is_repaired { @list.firm } else { @list.escaped }},y"
}

// Latin-1's bytes are the characters' own numbers.
fn Model.downloaded(self) -> List<u8> {
  list = @exported()
  if @saves_as_latin_1 { list.char_list().map(char => u8(u32(char))) } else { list.bytes.list() }
}

fn Model.has_choices(self) -> Bool {
  @approves_misread or @approves_escaped or @skips_misread or @corrects_escaped
}

type Step =
  | approve_misread
  | approve_escaped
  | skip_misread
  | correct_escaped(approves: Bool)
  | paste(Paste, accepts: Bool)
  | change_split(accepts: Bool)
  | type_and_come_back(Paste)
  | change_save_as

fn Model.start_over(edit self, tab: BrowserTab, next: Model, accepts: Bool) {
  is_asked = @has_choices()
  if is_asked {
    tab.click(if accepts { "Start again" } else { "Cancel" })
  }

  if accepts or not is_asked { self = Model { ..next, saves_as_latin_1: @saves_as_latin_1 } }
}

fn Model.take_step(edit self, tab: BrowserTab, step: Step) {
  match step {
    :approve_misread => {
      tab.click(approve_misread)
      @approves_misread = not @approves_misread
    }
    :approve_escaped => {
      tab.click("Approve Percent codes")
      @approves_escaped = not @approves_escaped
    }
    :skip_misread => {
      tab.click(css(`.group[aria-label="UTF-8 read as Windows-1252"] input`))
      @skips_misread = not @skips_misread
    }
    :correct_escaped(approves) => {
      if @corrects_escaped {
        tab.click(css(`button[aria-label^="Remove"]`))
      } else {
        sample = css(`.group[aria-label="Percent codes"] .place`)
        save_correction(tab, sample, if @is_split { "E" } else { "E,y" })
        if approves { tab.click(approve_corrections) }
      }

      @corrects_escaped = not @corrects_escaped
      @approves_corrections = @corrects_escaped and approves
    }
    :paste(list, accepts) => {
      tab.click("Change the list")
      tab.type("Your list", Model { list }.exported())
      tab.click("Find the damage")
      if list != @list { @start_over(tab, Model { list }, accepts) }
      if list != @list { tab.click("Back to my review") }
    }
    :change_split(accepts) => {
      tab.type("Split at", if @is_split { "Lines only" } else { "Commas" })
      @start_over(tab, Model { list: @list, is_split: not @is_split }, accepts)
    }
    :type_and_come_back(list) => {
      tab.click("Change the list")
      tab.type("Your list", Model { list }.exported())
      tab.click("Back to my review")
    }
    :change_save_as => {
      tab.type("Save as", if @saves_as_latin_1 { "UTF-8" } else { "Latin-1" })
      @saves_as_latin_1 = not @saves_as_latin_1
    }
  }
}

type Steps = List<Step> where it.size <= 8

test "Copy and Download have just what was approved for the list on show" (steps: Steps) {
  set_time_limit(120s)
  var model = Model { list: :first }
  tab = review(model.exported())
  for step in steps {
    model.take_step(tab, step)
    expect exported(tab) == model.exported()
    expect downloaded(tab).body == model.downloaded()
  }

  expect tab.downloads().size == steps.size
  tab.reload()
  expect tab.browser_messages().has("Leave site?") == model.has_choices()
}

test "a long list gets no approval from the one before, whether its scan ends or is canceled" {
  set_time_limit(120s)
  long = "a,b\n".repeat(1500) + "c,JosÃ©"
  tab = review("ZoÃ«")
  tab.click(approve_misread)
  tab.click("Change the list")
  tab.type("Your list", "")
  tab.paste("Your list", long)
  tab.click("Find the damage")
  tab.click("Start again")
  expect tab.count(css("progress")) == 1 and tab.count(css(".approve")) == 0
  is_canceled = each(false, true)
  if is_canceled {
    tab.click("Cancel")
    tab.click("Back to my review")
  }

  wait(1s)
  expect exported(tab) == if is_canceled { "Zoë" } else { long }
}

test "the cells that she left out aren't forgotten without asking" {
  tab = review("ZoÃ«")
  tab.click("Include Row 1")
  tab.type("Split at", "Commas")
  expect tab.is_visible("Start again")
  tab.click("Cancel")
  expect not tab.is_checked("Include Row 1")
}

test "the browser asks before a reload forgets her approvals" {
  tab = review("ZoÃ«")
  tab.click(approve_misread)
  tab.reload()
  expect tab.browser_messages() == ["Leave site?"]
}

// Three code pages agree on this file's one accent, so its text doesn't tell their readings apart.
fn old_file() -> List<u8> { concat(["A%26B,x\nJos", [0xE9], ",y"]) }

// How she has that file in front of her. `page` is none once she has pasted its text instead.
data FileModel {
  page: CodePage? = :windows_1252,
  accent: Char = 'é',
  is_split: Bool = true,
  is_approved: Bool = false,
}

fn FileModel.exported(self) -> Text {
  "{if @is_approved { "A&B" } else { "A%26B" }},x\nJos{@accent},y"
}

type FileStep = approve | read_as(CodePage) | change_split | open_again | paste_its_text

fn FileModel.start_over(edit self, tab: BrowserTab, next: FileModel, accepts: Bool) {
  if @is_approved {
    tab.click(if accepts { "Start again" } else { "Cancel" })
  }

  if accepts or not @is_approved { self = next }
  if tab.is_visible("Back to my review") { tab.click("Back to my review") }
}

fn FileModel.take_step(edit self, tab: BrowserTab, step: FileStep, accepts: Bool) {
  match step {
    :approve => {
      tab.click("Approve Percent codes")
      @is_approved = not @is_approved
    }
    :read_as(page) => {
      if @page is none or @page == page { return }
      tab.type("Read as", page.label)
      @start_over(tab, FileModel { page, accent: page.char_of(0xE9), is_split: @is_split }, accepts)
    }
    :change_split => {
      tab.type("Split at", if @is_split { "Lines only" } else { "Commas" })
      @start_over(tab, FileModel { ..self, is_split: not @is_split, is_approved: false }, accepts)
    }
    :open_again => {
      tab.click("Change the list")
      open_file(tab, "old.txt", old_file())
      if @page != :windows_1252 { @start_over(tab, FileModel {}, accepts) }
    }
    :paste_its_text => {
      next = FileModel { page: none, accent: @accent }
      tab.click("Change the list")
      tab.type("Your list", next.exported())
      tab.click("Find the damage")
      if @page is not none { @start_over(tab, next, accepts) }
    }
  }
}

type FileSteps = List<(FileStep, Bool)> where it.size <= 5

test "the export is the file as the page says it's read, with just that reading's approvals" (
  starts_approved: Bool,
  steps: FileSteps,
) {
  set_time_limit(120s)
  var model = FileModel {}
  tab = review_file("old.txt", old_file())
  if starts_approved { model.take_step(tab, :approve, true) }
  for (step, accepts) in steps {
    model.take_step(tab, step, accepts)
    expect exported(tab) == model.exported()
    expect tab.value("Split at") == if model.is_split { "comma" } else { "line" }
    expect tab.is_visible("Read as") == (model.page is not none)
    if model.page is some(page) { expect tab.value("Read as") == page.name }
  }
}

type Restart = split | code_page | other_list

test "a correction isn't forgotten without asking, and doesn't carry over" {
  set_time_limit(120s)
  (restart, accepts) = (each(Restart.split, :code_page, :other_list), each(false, true))
  tab = review_file("old.txt", old_file())
  save_correction(tab, "Row 1, A%26B", "C")
  match restart {
    :split => tab.type("Split at", "Lines only")
    :code_page => tab.type("Read as", "Windows-1250")
    :other_list => {
      tab.click("Change the list")
      tab.type("Your list", "A%26B,x\nJosé,y")
      tab.click("Find the damage")
    }
  }

  tab.click(if accepts { "Start again" } else { "Cancel" })
  if tab.is_visible("Back to my review") { tab.click("Back to my review") }
  expect tab.texts(css(".tone-corrected mark")) == if accepts { [] } else { ["C"] }
  expect exported(tab) == "A%26B,x\nJosé,y"
}

test "the browser asks before a reload forgets a correction, but not once it's removed" {
  tab = review("ZoÃ«")
  save_correction(tab, "Row 1", "Zoe")
  is_removed = each(false, true)
  if is_removed { tab.click("Remove Row 1") }
  tab.reload()
  expect tab.browser_messages().has("Leave site?") == not is_removed
}
