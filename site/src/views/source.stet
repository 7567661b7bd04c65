// A place to type, paste or open some lines, which lists the ones that can't be read.
import uploads
import extra/code_view
import widgets/dialog
import ../pasted/problems { Problem }
import ../state/loading { Part }

// A field with more text than this would be slow to type in, so the text is kept out of it.
const most_editable_bytes = 100_000
const most_problems_listed = 4

const too_large = "That's too large. The checks and the windows together can have at most {loading.most_bytes.with_commas()} bytes."

pub view Source(
  part: Part,
  label: Str,
  hint: Str,
  found: Str,
  text: Str,
  problems: [Problem],
  header_advice: Str,
  on.edit: Text,
) {
  var refusal = ""

  fn admits(size: Int) -> Bool {
    fits = loading.has_room(part, size)
    @refusal = if fits { "" } else { too_large }
    fits
  }

  action open(files: List<File>) {
    restart if running

    [file] = files else {
      @refusal = "Open one file at a time. To combine several, paste their lines together."
      return
    }

    size = Files.size(file)
    if not admits(size) { return }

    opened = await Files.read_text(file) else {
      @refusal = "That file isn't UTF-8 text."
      return
    }

    question = "Replace the {label.lower_ascii()} that are here?"
    if text.is_blank() or await dialog.confirm(question, accept: "Replace", is_destructive: true) {
      // The other field may have been given a file meanwhile.
      if admits(size) { await on.edit(opened) }
    }
  }

  fn receive_paste(event: TextEvent) {
    (start, end) = event.selection else (0, text.size)
    if not admits(text.size - (end - start) + event.text.size) {
      event.prevent_default()
    } else if event.text.size > most_editable_bytes {
      event.prevent_default()
      on.edit("{text[..start]}{event.text}{text[end..]}")
    }
  }

  <uploads.DropZone class="source" on.files={open(value)}>
    <header>
      <h3>{label}</h3>
      <span class="found note" role="status">{found}</span>
      <uploads.FileButton
        class="small"
        aria-label="Open a file of {label.lower_ascii()}"
        multiple={false}
        on.files={open(value)}
      >
        "Open a file"
      </uploads.FileButton>
    </header>
    <p class="note">{hint}</p>
    <Editor
      label={label}
      text={text}
      problems={problems}
      on.edit={on.edit(value)}
      on.paste={receive_paste(value)}
    />
    if not @refusal.is_empty() { <p class="danger" role="alert">{@refusal}</p> }
    <Problems problems={problems} header_advice={header_advice}/>
  </uploads.DropZone>
}

view Editor(label: Str, text: Str, problems: [Problem], on.edit: Text, on.paste: TextEvent) {
  if text.size > most_editable_bytes {
    <p class="alert">
      "That's too long to edit here, but all of it has been read."
      <button class="small" aria-label="Clear {label.lower_ascii()}" on.click={on.edit("")}>
        "Clear"
      </button>
    </p>
  } else {
    <Field
      label={label}
      text={text}
      problems={problems}
      on.edit={on.edit(value)}
      on.paste={on.paste(value)}
    />
  }
}

view Field(label: Str, text: Str, problems: [Problem], on.edit: Text, on.paste: TextEvent) {
  // CodeField edits a var, so this one mirrors the draft.
  var typed: Text = text

  task follow_draft {
    restart on text

    @typed = text
  }

  lines = text.lines()

  <code_view.CodeField
    aria-label={label}
    value={edit @typed}
    marks={problems.map(it => code_view.Mark {
      line: it.line,
      start: 0,
      end: lines[it.line - 1].size,
    })}
    on.input={on.edit(@typed)}
    on.paste={on.paste(event)}
  />
}

view Problems(problems: [Problem], header_advice: Str) {
  if problems.is_empty() { return }

  listed = first_of_each_kind(problems)

  <ul class="problems">
    for problem in listed key problem.line {
      <li>"Line {problem.line}: {problem.reason}"</li>
    }
    if problems.size > listed.size {
      <li>"And {(problems.size - listed.size).with_commas()} more."</li>
    }
    if listed.any(it => it.is_stray_header) { <li class="note">{header_advice}</li> }
  </ul>
}

// Lines that can be skipped mustn't crowd out one that can't.
fn first_of_each_kind(problems: [Problem]) -> List<Problem> {
  var listed = List<Problem>(), counts = [0, 0]
  for problem in problems {
    edit count = counts[Int(problem.is_stray_header)]
    count += 1
    if count <= most_problems_listed { listed.push(problem) }
  }

  listed
}
