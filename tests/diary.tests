// Runs tasks that have names, and logs their steps and cleanups.

import wanted { Collector, Id, Outcome }

// A task's state is its name, and its result is a fare.
pub type Named = Collector<Text, Int>

pub data Diary { steps: List<Text> = [], cleanups: List<Text> = [] }

// A step is logged before `step` is called for it.
pub fn Diary.run<E>(
  edit self,
  edit collector: Named,
  max_steps: Size,
  step: fn(edit Named, Id, edit Text) -> Outcome<Int> fails E,
) -> ignorable Size fails E {
  collector.run(
    max_steps,
    edit self,
    (edit diary, edit inner, task, edit name) => {
      diary.steps.push(name)
      step(edit inner, task, edit name)
    },
    (edit diary, name) => diary.cleanups.push(name),
  )
}

pub fn Diary.collect(edit self, edit collector: Named) {
  collector.collect(name => @cleanups.push(name))
}

pub fn Diary.steps_of(self, name: Str) -> Int { @steps.count(step => step == name) }
