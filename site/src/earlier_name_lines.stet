// What's said beside a meaning or a village that has been renamed since some of its answers.
import ../../src/earlier_names { EarlierNames }

pub view AskedAs(earlier: EarlierNames, meaning_id: Str) {
  for name in earlier.asked_as.get(meaning_id) else [] {
    <small class="earlier-name warning">"Asked as “{name}”"</small>
  }
}

pub view RecordedAs(earlier: EarlierNames, village_id: Str) {
  for name in earlier.recorded_as.get(village_id) else [] {
    <small class="earlier-name warning">"Recorded as “{name}”"</small>
  }
}
