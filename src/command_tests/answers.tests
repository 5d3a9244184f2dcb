// Runs commands with typed answers, for the tests in this folder.
import /src/breakdown { Refusal }
import /src/commands { Command, Outcome }
import /src/form { Form, Question, no_answers }
import /src/job { Job }
import /src/prompts { prompt_for }
import /src/samples { bolt, small_bike, wheel }

pub fn order_of(count: Size) -> Job {
  Job(small_bike([(wheel, 1), (bolt, 3)]), count) catch e { panic("{e}") }
}

pub fn form_for(command: Command, job: Job) -> Form {
  if prompt_for(command, job) is :asks(form) { form } else { no_answers }
}

// Runs the command on its own form, with these answers typed and the other fields left alone.
pub fn outcome_of(command: Command, job: Job, typed: [(Question, Text)]) -> Outcome {
  var answers = form_for(command, job)
  for edit field in answers.fields {
    for (question, text) in typed {
      if field.question == question { field.typed = text }
    }
  }

  command.run(job, answers)
}

pub fn refusal_of(command: Command, job: Job, typed: [(Question, Text)]) -> Refusal? {
  _ = outcome_of(command, job, typed) catch Refusal(refusal) { return refusal }
  none
}
