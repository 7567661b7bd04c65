// Ways to select a period without the ruler.
import icons { Icon }
import ../calendar { Grain }
import ../rules/span { Span }
import ../state/findings
import ../state/selection
import ../timestamps
import ../wording

pub view PeriodHeading() {
  <header>
    <h2 id="period" aria-live="polite">{wording.period(selection.period)}</h2>
    <StepButton direction={-1} label="Previous period">
      <Icon name={icons.chevron_left}/>
    </StepButton>
    <StepButton direction={1} label="Next period"><Icon name={icons.chevron_right}/></StepButton>
  </header>
}

view StepButton(direction: Int, label: Str, children: view()) {
  <button
    class="ghost icon small"
    aria-label={label}
    data-tip={label}
    disabled={selection.neighbor(direction) is none}
    on.click={selection.step(direction)}
  >
    children()
  </button>
}

pub view PeriodFields() {
  <div class="fields">
    <Presets/>
    <ExactTimes/>
  </div>
}

view Presets() {
  live presets = [Grain.year, Grain.quarter, Grain.month]
    .flat_map(grain => grain.cells(findings.extent))
    .filter(span => span != findings.extent)
  live shown = match selection.narrowed_to {
    none => "all"
    some(span) if @presets.has(span) => wording.period(span)
    else => "custom"
  }

  <select
    aria-label="Period"
    value={@shown}
    on.change={selection.select(@presets.first_where(span => wording.period(span) == value))}
  >
    <option value="all">"Whole history"</option>
    if @shown == "custom" { <option value="custom" disabled>"Custom period"</option> }
    for name in @presets.map(span => wording.period(span)) { <option value={name}>{name}</option> }
  </select>
}

fn time_in(typed: Text?, untouched: Int) -> Int? {
  if typed is some(text) { timestamps.parse(text.trim()) } else { untouched }
}

view ExactTimes() {
  // What's been typed and not yet taken. Selecting a period in any way clears both.
  var typed_from: Text? = none
  var typed_to: Text? = none
  var problem = ""
  live from = @typed_from else timestamps.write(selection.period.from)
  live to = @typed_to else timestamps.write(selection.period.to)

  task follow_selection {
    restart on selection.period

    (@typed_from, @typed_to, @problem) = (none, none, "")
  }

  fn apply() {
    period = selection.period
    (some(start), some(end)) = (
      time_in(@typed_from, period.from),
      time_in(@typed_to, period.to),
    ) else {
      @problem = "Write times like 2026-03-09 14:05."
      return
    }

    span = Span.between(start, end)
    @problem = if span is none { "The end has to be after the start." } else { "" }
    if span is not none { selection.select(span) }
  }

  <label>
    "From (UTC)" <input value={@from} on.input={@typed_from = value} on.change={apply()}/>
  </label>
  <label>"Until (UTC)" <input value={@to} on.input={@typed_to = value} on.change={apply()}/></label>
  <p class="danger" role="alert">{@problem}</p>
}
