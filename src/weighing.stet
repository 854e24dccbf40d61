// Gets the tuned ranker's weight for each of many counts.
//
// A weight depends only on how many pages have the word, its count on the page, and the page's
// length. So the ranker is asked once for each such combination, and not for each word of each
// page.
import ./ranker { Question, TunedRanker, Weight }

// The slots `start..end` are those of words that are on `found` pages each.
pub data Group { found: u32, start: Size, end: Size }

// A word that isn't used weighs nothing. Any other weight is one that the ranker gave for this
// case.
pub spec fn is_rankers_weight(found: Int, count: Int, class: Int, weight: Int) -> Bool {
  (count == 0 and weight == 0)
    or (count > 0
      and any TunedRanker.answer(_, questions) returned answers {
        is_answer(questions, answers, found, count, class, weight)
      })
}

spec fn is_answer(
  questions: [Question],
  answers: [Weight],
  found: Int,
  count: Int,
  class: Int,
  weight: Int,
) -> Bool {
  any at, question in questions {
    question.found == found
      and question.count == count
      and question.length_class == class
      and at < answers.size
      and answers[at] == weight
  }
}

// A weight for each count and length class. A count's row is empty until that count has come up.
type Table { rows: List<List<Weight>> }

spec fn Table.weight(self, count: u32, class: u32) -> Weight { @rows.get(count)?.get(class) else 0 }

spec fn Table.is_blank(self) -> Bool {
  every count: u32 {
    every class: u32 { @weight(count, class) == 0 }
  }
}

spec fn asks(questions: [Question], count: u32, class: u32) -> Bool {
  any question in questions { question.count == count and question.length_class == class }
}

spec fn are_questions_of(
  questions: [Question],
  group: Group,
  counts: [u32],
  classes: [u32],
) -> Bool {
  (every question in questions { question.found == group.found and question.count > 0 })
    and every slot in group.start..group.end {
      slot < counts.size
        and slot < classes.size
        and (counts[slot] == 0 or asks(questions, counts[slot], classes[slot]))
    }
}

fn Table.add_row(edit self, count: u32) {
  claim every other: u32 {
    every class: u32 { @weight(other, class) == (old self).weight(other, class) }
  }

  class_count = @rows[0].size
  @rows.grow_to(Int(count) + 1, [])
  @rows[count].grow_to(class_count, 0)
}

// Returns one question for each of a group's distinct cases, in order of count.
fn Table.questions(edit self, group: Group, counts: [u32], classes: [u32]) -> List<Question> {
  proved require @is_blank()
  claim @is_blank() and are_questions_of(result, group, counts, classes)

  // The weights serve as marks here.
  var questions = List<Question>()
  for slot in group.start..group.end {
    invariant are_questions_of(questions, Group { ..group, end: slot }, counts, classes)
    invariant every count: u32 {
      every class: u32 {
        (@weight(count, class) != 0) == asks(questions, count, class)
      }
    }

    (count, class) = (counts[slot], classes[slot])
    if count == 0 { continue }
    if count >= @rows.size or @rows[count].is_empty() { @add_row(count) }
    if replace(edit @rows[count][class], 1) == 0 {
      questions.push(Question { found: group.found, count, length_class: class })
    }
  }

  for at, question in questions {
    invariant every count: u32 {
      every class: u32 {
        @weight(count, class) == 0 or asks(questions[at..], count, class)
      }
    }

    @rows[question.count][question.length_class] = 0
  }

  questions.sort_by_int(question => question.count)
  questions
}

// Writes down the answers to a group's questions.
fn Table.learn(edit self, found: ProofOnly<u32>, questions: [Question], answers: [Weight]) {
  proved require every question in questions { question.found == found and question.count > 0 }
  claim every class: u32 { @weight(0, class) == (old self).weight(0, class) }
  claim every asked in questions {
    is_answer(
      questions,
      answers,
      found,
      asked.count,
      asked.length_class,
      @weight(asked.count, asked.length_class),
    )
  }

  for at, question in questions { @rows[question.count][question.length_class] = answers[at] }
}

fn Table.fill(self, group: Group, counts: [u32], classes: [u32], edit weights: [Weight]) {
  require group.end <= counts.size, group.end <= classes.size, group.end <= weights.size
  claim every slot, weight in weights {
    weight
      == if group.start <= slot < group.end {
        @weight(counts[slot], classes[slot])
      } else {
        (old weights)[slot]
      }
  }

  for slot in group.start..group.end { weights[slot] = @rows[counts[slot]][classes[slot]] }
}

pub spec fn Group.is_weighed(self, counts: [u32], classes: [u32], weights: [Weight]) -> Bool {
  every slot in @start..@end {
    slot < counts.size
      and slot < classes.size
      and slot < weights.size
      and is_rankers_weight(@found, counts[slot], classes[slot], weights[slot])
  }
}

pub spec fn are_in_order(groups: [Group]) -> Bool {
  every at, group in groups {
    every earlier in 0..at { groups[earlier].end <= group.start }
  }
}

// Sets each slot's weight from its count and its length class, with one call of Python.
pub fn weigh(
  ranker: TunedRanker,
  groups: [Group],
  counts: [u32],
  classes: [u32],
  class_count: Size,
  edit weights: [Weight],
) {
  proved require are_in_order(groups)
  claim if succeeds {
    every group in groups { group.is_weighed(counts, classes, weights) }
  }

  var table = Table { rows: [List.filled(class_count, 0)] }
  var questions = List<Question>(), starts: List<Size> = [0]
  for at, group in groups {
    invariant table.is_blank() and starts.size == at + 1 and starts[at] == questions.size
    invariant every i in 0..at {
      starts[i] <= starts[i + 1] <= questions.size
        and are_questions_of(questions[starts[i]..starts[i + 1]], groups[i], counts, classes)
    }

    questions.append(table.questions(group, counts, classes))
    starts.push(questions.size)
  }

  answers = ranker.answer(questions)
  for at, group in groups {
    invariant every class: u32 { table.weight(0, class) == 0 }
    invariant every i in 0..at { groups[i].is_weighed(counts, classes, weights) }

    (first, end) = (starts[at], starts[at + 1])
    table.learn(proof_only(group.found), questions[first..end], answers[first..end])
    table.fill(group, counts, classes, edit weights)
  }
}
