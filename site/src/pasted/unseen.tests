// Spaces of any kind, and characters that can't be seen, change no heading and no result.
import test_tabs { open_tab }
import ../testing/examples {
  crossed_services, expect_services_apart, expect_the_outage, three_checks,
}
import ../testing/measuring { problems }
import ../testing/steps { fill_in }
import ../testing/typing { Unseen, unseen_text }
import ./checks
import ./windows

data Disguise { before: List<Unseen>, inside: List<Unseen>, after: List<Unseen>, is_quoted: Bool }

fn Disguise.apply(self, word: Str) -> Text {
  quote = if @is_quoted { `"` } else { "" }
  middle = "{word[..1]}{unseen_text(@inside.filter(it => not it.has_width))}{word[1..]}"
  "{unseen_text(@before)}{quote}{middle}{quote}{unseen_text(@after)}"
}

// The text with each word that's in brackets written plainly, and then with one at a time
// disguised.
fn variants(template: Str, disguise: Disguise) -> (Text, List<Text>) {
  parts = template.replace(">", "<").split('<').list()
  var disguised = List<Text>()
  for i in 1..parts.size by 2 {
    disguised.push(parts[..i].join("") + disguise.apply(parts[i]) + parts[i + 1..].join(""))
  }

  (parts.join(""), disguised)
}

const checks_under_header = """
  <Time>,<location>,<status_code>,<state>,<service>
  1970-01-01,Oslo,<200>,<down>,api
  1970-01-01,Oslo,<OK>,<up>,web
  1970-01-02,Oslo,<0>,up,web
  """
const bare_checks = """
  1970-01-01,Oslo,<200>,<Timeout>
  1970-01-02,Oslo,<503>
  1970-01-03,Oslo,<up>,<false>
  """

test "checks are read as they look" (disguise: Disguise) {
  (plain, disguised) = variants(each(checks_under_header, bare_checks), disguise)
  expected = checks.read(plain)
  expect expected.problems.is_empty()
  for text in disguised {
    expect (text, checks.read(text).services) == (text, expected.services)
  }
}

test "windows are read as they look" (disguise: Disguise) {
  services = checks.read(variants(checks_under_header, disguise).0).service_names
  (plain, disguised) =
    variants("<start>,<Monitor>,note,<end>\n1970-01-01,api,Move,1970-01-02", disguise)
  expected = windows.read(plain, services: services)
  expect expected.windows.map(it => it.service) == ["api"]
  for text in disguised {
    expect (text, windows.read(text, services: services)) == (text, expected)
  }
}

test "a character that can't be seen neither merges services nor turns a failure into a pass"
    with test_tabs {
  set_time_limit(3m)
  tab = open_tab("/")
  for heading in ["service\u{a0}", "\u{200b}service"] {
    fill_in(tab, crossed_services.replace("service", heading))
    expect problems(tab) == ""
    tab.click("Load")
    expect_services_apart(tab)
  }

  expect_the_outage(tab, three_checks("", "200,up", "200,down\u{a0}"))
}
