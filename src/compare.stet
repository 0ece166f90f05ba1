// The rule for comparing two villages on one meaning.

// One spelling that a village has for a meaning. `word` is none until an editor has grouped it.
pub data Form { spelling: Text, word: Text? }

pub type Verdict = different | same | unknown

pub fn verdict(here: [Form], there: [Form]) -> Verdict {
  spec both_grouped =
    (any form in here { form.word is not none }) and (any form in there { form.word is not none })
  spec share_a_word = any ours in here {
    any theirs in there { ours.word is not none and ours.word == theirs.word }
  }

  claim (result is :different) == (both_grouped and not share_a_word)
  claim (result is :same) == share_a_word

  if not has_word(here) or not has_word(there) { return :unknown }
  if here.any(form => form.word is not none and there.any(other => other.word == form.word)) {
    :same
  } else {
    :different
  }
}

pub fn has_word(forms: [Form]) -> Bool { forms.any(form => form.word is not none) }

// ## What must never put a false line on the chart

pub proof fn a_missing_answer_is_no_difference(forms: [Form], missing: [Form]) {
  claim if missing.is_empty() { verdict(forms, missing) is :unknown }
}

pub proof fn direction_does_not_matter(here: [Form], there: [Form]) {
  claim verdict(here, there) == verdict(there, here)
}

pub proof fn a_village_never_differs_from_its_twin(forms: [Form]) {
  claim verdict(forms, forms) is not :different
}

// ## Counting

pub data Tally { different: Int = 0, same: Int = 0, unknown: Int = 0 }

pub fn tally(verdicts: [Verdict]) -> Tally {
  claim result.different == verdicts.count(it => it is :different)
  claim result.same == verdicts.count(it => it is :same)
  claim result.different + result.same + result.unknown == verdicts.size

  var counted = Tally {}
  for found in verdicts {
    match found {
      :different => counted.different += 1
      :same => counted.same += 1
      :unknown => counted.unknown += 1
    }
  }

  counted
}
