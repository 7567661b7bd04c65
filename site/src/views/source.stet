// A place to type, paste or open some lines, which lists the ones that can't be read.
import uploads
import extra/code_view
import widgets/dialog
import ../pasted/checks
import ../pasted/problems { Problem }
import ../pasted/windows
import ../state/draft { Field }
import ../wording

// A field with more text than this would be slow to type in, so the text is kept out of it.
const most_editable_bytes = 100_000
const most_problems_listed = 4

const too_large = "That's too large. The checks and the windows together can have at most {draft.most_bytes.with_commas()} bytes."

table label_of(field: Field) -> Str {
  :checks  => "Checks"
  :windows => "Maintenance windows"
}

table hint_for(field: Field) -> Str {
  :checks  => "A time, a location and a result on each line, such as up, down or an HTTP status. For several services, add a header with a “service” column."
  :windows => "A start, an end and an optional note on each line. Under a header, a “service” column says whose it is. Leave this empty if there were none."
}

table header_advice_for(field: Field) -> Str {
  :checks  => checks.header_advice
  :windows => windows.header_advice
}

fn found_in(field: Field) -> Text {
  match field {
    :checks =>
      wording.check_counts(draft.read_checks.services, draft.read_checks.location_names.size)
    :windows => draft.read_windows.windows.size.with_noun("window", "windows")
  }
}

pub view Source(field: Field) {
  var refusal = ""
  live text = draft.text_in(field)
  live noun = label_of(field).lower_ascii()

  fn admits(size: Int) -> Bool {
    fits = draft.has_room(field, size)
    @refusal = if fits { "" } else { too_large }
    fits
  }

  action open(files: List<File>) {
    restart if running

    [file] = files else {
      @refusal = "Open one file at a time. To combine several, paste their lines together."
      return
    }

    size = Files.size(file)
    if not admits(size) { return }

    opened = await Files.read_text(file) else {
      @refusal = "That file isn't UTF-8 text."
      return
    }

    question = "Replace the {@noun} that are here?"
    if @text.is_blank() or await dialog.confirm(question, accept: "Replace", is_destructive: true) {
      // The other field may have been given a file meanwhile.
      if admits(size) { draft.set(field, opened) }
    }
  }

  fn receive_paste(event: TextEvent) {
    (start, end) = event.selection else (0, @text.size)
    if not admits(@text.size - (end - start) + event.text.size) {
      event.prevent_default()
    } else if event.text.size > most_editable_bytes {
      event.prevent_default()
      draft.set(field, "{@text[..start]}{event.text}{@text[end..]}")
    }
  }

  <uploads.DropZone class="source" on.files={open(value)}>
    <header>
      <h3>{label_of(field)}</h3>
      <span class="found note" role="status">{found_in(field)}</span>
      <uploads.FileButton
        class="small"
        aria-label="Open a file of {@noun}"
        multiple={false}
        on.files={open(value)}
      >
        "Open a file"
      </uploads.FileButton>
    </header>
    <p class="note">{hint_for(field)}</p>
    if @text.size > most_editable_bytes {
      <p class="alert">
        "That's too long to edit here, but all of it has been read."
        <button class="small" aria-label="Clear {@noun}" on.click={draft.set(field, "")}>
          "Clear"
        </button>
      </p>
    } else {
      <Editor field={field} on.paste={receive_paste(value)}/>
    }
    if not @refusal.is_empty() { <p class="danger" role="alert">{@refusal}</p> }
    <Problems field={field}/>
  </uploads.DropZone>
}

view Editor(field: Field, on.paste: TextEvent) {
  live text = draft.text_in(field)

  // CodeField edits a var, so this one mirrors the draft.
  var typed = @text

  task follow_draft {
    restart on @text

    @typed = @text
  }

  lines = @text.lines()

  <code_view.CodeField
    aria-label={label_of(field)}
    value={edit @typed}
    marks={draft.problems_in(field)
      .map(it => code_view.Mark { line: it.line, start: 0, end: lines[it.line - 1].size })}
    on.input={draft.set(field, @typed)}
    on.paste={on.paste(event)}
  />
}

view Problems(field: Field) {
  all = draft.problems_in(field)

  if all.is_empty() { return }

  // Lines that can be skipped mustn't crowd out one that can't.
  stray_headers = first_few(all, it => it.is_stray_header)
  listed = (stray_headers + first_few(all, it => not it.is_stray_header)).sorted_by(it => it.line)

  <ul class="problems">
    for problem in listed key problem.line {
      <li>"Line {problem.line}: {problem.reason}"</li>
    }
    if all.size > listed.size {
      <li>"And {(all.size - listed.size).with_commas()} more."</li>
    }
    if not stray_headers.is_empty() { <li class="note">{header_advice_for(field)}</li> }
  </ul>
}

fn first_few(all: [Problem], is_wanted: fn(Problem) -> Bool) -> List<Problem> {
  var found = List<Problem>()
  for problem in all {
    if is_wanted(problem) { found.push(problem) }
    if found.size == most_problems_listed { break }
  }

  found
}
