// Tells the maker, as she fills in a block, what its dates will come to.
import time
import ./playhead
import ./rules/block { Block }
import ./rules/forecast { Forecast, Share, forecast }
import ./rules/form { Form }
import ./rules/span { dawn }
import ./store
import ./wording { span_words }

const always_archived = "It’s always in the archive, since it ends where the calendar begins."

pub view Outlook(form: Form) {
  live outline = outline_of(form)
  live expected = if @outline is some(block) {
    forecast(store.plan, block, playhead.minute)
  } else {
    none
  }

  <p class="outlook" class.warning={@expected is some(it) and is_worrying(it)} role="status">
    match @expected {
      some(_) if form.kind == :episode and form.ends == dawn => "{always_archived}"
      some(it) => "{run_words(it, playhead.today)} {handover_words(form)}"
      none => "Once the form is in order, this will say when the block shows."
    }
  </p>
}

fn outline_of(form: Form) -> Block? {
  form.outline() catch _ { none }
}

fn is_worrying(expected: Forecast) -> Bool { expected.share is :already_over | :crowded_out }

fn run_words(expected: Forecast, today: time.Date) -> Text {
  if expected.run.is_empty() { return "With these dates, it never gets its turn." }
  "Active {span_words(expected.run, today)}. {share_words(expected.share)}"
}

table share_words(share: Share) -> Str {
  :throughout   => "It holds a top spot throughout."
  :partly       => "It holds a top spot for part of that time."
  :crowded_out  => "Other blocks keep it out of the top spots."
  :already_over => "That’s already over."
}

fn handover_words(form: Form) -> Text {
  replaced = store.plan.stack.find(form.replaces else return "") else return ""
  if form.starts is none {
    "It has no start, so it waits for “{replaced.name()}” to leave."
  } else {
    "“{replaced.name()}” is gone by the time it starts."
  }
}
