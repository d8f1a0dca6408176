// Choosing what to study: a sample, or a table of the person's own.
import icons { Icon }
import uploads
import extra/code_view
import widgets/dialog
import widgets/menus
import widgets/toasts
import /site/src/entry { Problem }
import /site/src/har
import /site/src/samples { Sample }
import /site/src/study
import ./column_guide { ColumnGuide, example_table }

const draft_key = "draft"

var is_editing = false

// The draft outlasts the dialog and a reload, so that neither loses anything.
var draft = Storage.get(:session, draft_key) else study.own_table
var problem: Problem? = none

task keep_draft {
  restart on @draft, study.own_table

  // A HAR file may have cookies in it, so it's never stored.
  is_worth_keeping = @draft != study.own_table and not har.is_har(@draft)
  _ = Storage.set(:session, draft_key, if is_worth_keeping { @draft } else { none })
}

// A table that's pasted anywhere on the page is opened, or else shows what's wrong with it.
pub fn take_paste(paste: TextEvent) {
  if @is_editing or not (paste.text.trim().has('\n') or har.is_har(paste.text)) { return }

  // The editor may open and take the focus, and the browser would then paste into it too.
  paste.prevent_default()
  offer(paste.text)
}

// Any text from outside the editor's field comes this way, since it may replace the person's work.
action offer(text: Text) {
  skip if running

  has_work = [@draft, study.own_table].any(it => not it.is_blank() and it != text)
  if has_work
      and not await may_replace("This page keeps only one, so your changes to it will go too.") {
    return
  }

  replace_draft(text)
  submit()
}

fn may_replace(detail: Str) -> Bool {
  await dialog.confirm(
    "Replace your table?",
    detail: detail,
    accept: "Replace",
    is_destructive: true,
  )
}

action submit() {
  skip if running

  if study.is_outdated() and not await may_replace("Another tab has saved a different one.") {
    return
  }

  is_kept = open_draft() catch found {
    (@problem, @is_editing) = (found, true)
    return
  }

  (@problem, @is_editing) = (none, false)
  if not is_kept {
    toasts.show("This browser wouldn't keep your table for next time.", kind: :warning)
  }
}

fn open_draft() -> Bool fails Problem {
  if har.is_har(@draft) { @draft = har.to_table(@draft) }
  study.open_table(@draft)
}

fn replace_draft(text: Str) { (@draft, @problem) = (text, none) }

action open_file(file: File) {
  restart if running

  text = await Files.read_text(file) else {
    @problem = Problem { message: "{Files.name(file)} isn't a text file." }
    return
  }

  offer(text)
}

// An earlier version of this page may have saved a table that this one refuses.
fn reopen() {
  study.reopen_own_table() catch found {
    toasts.show("Your table needs mending, under “Paste a table”. {found.message}", kind: :error)
  }
}

action forget() {
  skip if running

  if await dialog.confirm(
    "Forget your table?",
    detail: "It's kept only in this browser.",
    accept: "Forget",
    is_destructive: true,
  ) {
    study.forget_own_table()
    replace_draft("")
  }
}

pub view Sources() {
  <menus.Menu id="source" aria-label="Choose a load" popup_class="sources">
    view label() {
      if study.sample is some(open) { "Sample: {open.title}" } else { "Your table" } <Icon
        name={icons.chevron_down}
      />
    }
    for sample in Sample.all {
      <menus.RadioItem
        checked={study.sample == sample}
        aria-label={sample.title}
        on.click={study.open_sample(sample)}
      >
        <span>{sample.title}<small>{sample.trouble}</small></span>
      </menus.RadioItem>
    }
    if not study.own_table.is_empty() {
      <menus.RadioItem checked={study.sample is none} on.click={reopen()}>
        "Your table"
      </menus.RadioItem>
      <menus.MenuItem on.click={forget()}>"Forget your table"</menus.MenuItem>
    }
  </menus.Menu>
  <button class="primary" on.click={@is_editing = true}>
    <Icon name={icons.clipboard_paste}/>"Paste a table"
  </button>
  if @is_editing { <Editor/> }
}

view Editor() {
  live marks: List<code_view.Mark> = if @problem?.line is some(line) {
    [code_view.Mark { line, start: 0, end: @draft.lines().get(line - 1)?.size else 0 }]
  } else {
    []
  }

  <dialog.Dialog class="editor" aria-label="Your downloads" on.close={@is_editing = false}>
    <form on.submit={submit()}>
      <hgroup>
        <h2>"Your downloads"</h2>
        <p>
          "Paste CSV, a spreadsheet's cells, or a HAR file from your browser's Network panel. " "Nothing is uploaded."
        </p>
      </hgroup>
      <uploads.DropZone on.files={for file in value { open_file(file) }}>
        <code_view.CodeField
          aria-label="Table of downloads"
          autofocus
          value={edit @draft}
          marks={@marks}
          indent={"\t"}
          placeholder="url, asked by, size, start, end"
          on.input={@problem = none}
        />
      </uploads.DropZone>
      if @problem is some(it) {
        <p class="alert danger" role="alert">
          if it.line is some(line) { "Line {line}: {it.message}" } else { {it.message} }
        </p>
      }
      <div class="row">
        <uploads.FileButton multiple={false} on.files={for file in value { open_file(file) }}>
          "Open a file"
        </uploads.FileButton>
        if @draft.is_blank() {
          <button type="button" on.click={replace_draft(example_table)}>
            "Fill in an example"
          </button>
          if not study.own_table.is_empty() {
            <button type="button" on.click={replace_draft(study.own_table)}>
              "Fill in your table"
            </button>
          }
        }
        <button type="button" class="ghost end" on.click={@is_editing = false}>"Cancel"</button>
        <button class="primary">"Draw the waterfall"</button>
      </div>
      <ColumnGuide/>
    </form>
  </dialog.Dialog>
}
