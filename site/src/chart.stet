// The villages along the river, with a bar between each one and the next.
import ../../src/boundaries { Boundary, Valley }
import ../../src/compare { Tally }

pub fn compared(tally: Tally) -> Int { tally.different + tally.same }

pub fn most_differences(valley: Valley) -> Int {
  valley.boundaries.map(boundary => boundary.tally.different).max() else 0
}

pub fn address_of(boundary: Boundary) -> Href {
  "/boundaries/{boundary.upper.id}/{boundary.lower.id}"
}

// Up to this many differences, a bar is a bundle with one stroke for each. More would blur.
const max_strokes = 40

pub view Chart(valley: Valley) {
  live tallest = max(most_differences(valley), 1)

  <figure>
    <div class="scroller">
      <ol class="chart" aria-label="Differences between neighboring villages">
        for index, place in valley.places {
          <li class="place"><span lang="de">{place.name}</span></li>
          if valley.boundaries.get(index) is some(boundary) {
            <Bar boundary={boundary} tallest={@tallest}/>
          }
        }
      </ol>
    </div>
    <figcaption>
      "Each bar counts the meanings for which two neighbors share no word, out of those that can be compared. Open one to see its words."
    </figcaption>
  </figure>
}

view Bar(boundary: Boundary, tallest: Int) {
  live different = boundary.tally.different
  live total = compared(boundary.tally)
  live finding = if @total == 0 {
    "nothing to compare yet"
  } else {
    "{@different} of {@total} differ"
  }

  <li class="boundary" class.strongest={@different == tallest}>
    <a
      href={address_of(boundary)}
      aria-label="{boundary.upper.name} and {boundary.lower.name}: {@finding}"
    >
      <span class="bar" style.--share="{@different * 100 / tallest}">
        strokes = if tallest <= max_strokes { @different } else { min(@different, 1) }
        for stroke in 0..strokes key stroke { <i></i> }
      </span>
      // A zero here would claim that the two villages agree.
      <span class="figure">
        if @total == 0 {
          <b>"?"</b> <small>" no data"</small>
        } else {
          <b>"{@different}"</b> <small>" of {@total}"</small>
        }
      </span>
    </a>
  </li>
}
