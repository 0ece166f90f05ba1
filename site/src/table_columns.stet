// A column that the questionnaire and the word list both have.
import extra/data_table
import ../../share/topics { Topic }

pub fn topic_column(field: Str, hidden: Bool = false) -> data_table.Column {
  options =
    Topic.all.map(topic => data_table.FilterOption { value: topic.name, label: topic.label })
  data_table.column(field, "Topic", options: options, hidden: hidden)
}
