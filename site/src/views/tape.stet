// The measuring tape along the top of the ruler.
import ../calendar { Grain, date_of }
import ../viewport { Scale, Viewport }
import ../wording
import ./stretch { Stretch }

var window_width = Window.size().0

task follow_window {
  loop {
    await Window.wait_for(["resize"])
    @window_width = Window.size().0
  }
}

// Labels go on every so many ticks, and these are the counts that fall on round times.
table strides(scale: Scale) -> List<Int> {
  :minutes      => [1, 2, 5, 10, 15, 30]
  :five_minutes => [1, 2, 3, 6, 12, 24]
  :hours        => [1, 2, 3, 6, 12, 24]
  :days         => [1, 2, 5, 10, 15]
  :months       => [1, 3, 6, 12]
  :years        => [1, 2, 5, 10, 20]
}

// How much of the window's width a label needs. The tape has about half of that width, or more.
table room_for_label(scale: Scale) -> F64 {
  :days   => 42.0
  :months => 64.0
  else    => 84.0
}

fn stride_for(shown: Viewport, width: Int) -> Int {
  scale = shown.scale()
  tick_width = F64(width) * F64(scale.bar.seconds) / shown.length
  choices = strides(scale)
  choices.first_where(stride => F64(stride) * tick_width >= room_for_label(scale))
    else choices[choices.size - 1]
}

fn label_at(second: Int, scale: Scale, stride: Int) -> Text? {
  date = date_of(second)
  (count, label) = match scale {
    :years => (Int(date.year), "{date.year}")
    :months => (Int(date.month) - 1, wording.short_month(second))
    // The 31st would crowd the 1st.
    :days if date.day == 31 and stride > 1 => return none
    :days => (Int(date.day) - 1, "{date.day}")
    :hours | :five_minutes | :minutes => (second / scale.bar.seconds, wording.clock(second))
  }

  if count % stride == 0 { label } else { none }
}

pub view Tape(shown: Viewport) {
  scale = shown.scale()

  <div class="tape">
    for cell in scale.heading.cells(shown.span()) key cell.from {
      visible = cell.overlap(shown.span()) else continue
      <Stretch class="heading" span={visible} shown={shown}>
        <span>{wording.period(cell)}</span>
      </Stretch>
    }
    <Ticks shown={shown}/>
    if scale == :months { <Mondays shown={shown}/> }
  </div>
}

pub view Ticks(shown: Viewport) {
  scale = shown.scale()
  stride = stride_for(shown, @window_width)

  for cell in scale.bar.cells(shown.span()) key cell.from {
    if cell.from < shown.span().from { continue }
    label = label_at(cell.from, scale, stride)
    <div
      class="tick"
      class.labeled={label is not none}
      style.left="{shown.percent_at(cell.from).round_to(3)}%"
    >
      if label is some(text) { <span>{text}</span> }
    </div>
  }
}

view Mondays(shown: Viewport) {
  for cell in Grain.day.cells(shown.span()).filter(it => date_of(it.from).weekday() == 1)
      key cell.from {
    <div class="tick fine" style.left="{shown.percent_at(cell.from).round_to(3)}%"></div>
  }
}
