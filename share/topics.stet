// The chapters of the questionnaire, in the order in which they're asked.
pub table Topic | label: Str {
  food          | "Food and kitchen"
  farm          | "House and farm"
  animals       | "Animals"
  plants        | "Plants"
  weather       | "Weather and time"
  people        | "People"
  doing         | "Things people do"
  other         | "Other"
}
