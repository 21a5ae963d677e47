import test_tabs { BrowserTab }
import server/scenarios { wait }
import ./account { signed_in }
import ./checks { flag_reply }
import ./main { play }
import ./questions { asked, having_read }
import ./replies { submitted }
import ./reviews { cast, earn_passes, return_draft }
import ./tickets

// Every way that the desk's screens let someone act on a conversation. Add a case for each new one.
type Task =
  | reply
  | take_over
  | rewrite
  | reword
  | reword_again
  | pass
  | send_back
  | close
  | mark_fine
  | flag
  | drop_correction

type Step = click(Text) | type_in(Text) | draft_is_returned

// What happens between opening the screen and pressing the button that saves.
table steps_of(task: Task) -> List<Step> {
  :reply                     => [:type_in("Your reply")]
  :take_over                 => [:draft_is_returned, :click("Take it over"), :type_in("Your reply")]
  :rewrite                   => [:draft_is_returned, :type_in("Your reply")]
  :reword                    => [:click("Reword"), :type_in("Your draft")]
  :reword_again              => [:click("Reword"), :click("Cancel"), :click("Reword"), :type_in("Your draft")]
  :pass or :send_back        => [:type_in("Private comment")]
  :mark_fine or :flag        => [:click("Check this reply"), :type_in("Private comment")]
  :close or :drop_correction => []
}

table button_for(task: Task) -> Str {
  :reply or :take_over or :rewrite => "Submit for review"
  :reword or :reword_again         => "Save draft"
  :pass                            => "Pass and send"
  :send_back                       => "Return"
  :close                           => "Close the question"
  :mark_fine                       => "Mark Fine"
  :flag                            => "Flag"
  :drop_correction                 => "Drop the correction"
}

test "a message that comes at any point after a screen opens stops the first press, and no other"
    with scenarios, test_tabs {
  set_time_limit(5m)
  task = each(Task.all)
  steps = steps_of(task)
  steps_before_message = each(0..=steps.size)
  play(() => {
    ((cy, ann, sam), admin) = (cast(), signed_in("admin"))
    id = asked(cy)
    if task is :mark_fine | :flag | :drop_correction { earn_passes(cy, ann, sam, 5) }
    if task is not :reply { _ = submitted(ann, id) }
    if task is :drop_correction { flag_reply(admin, id) }
    tab = match task {
      :reply | :rewrite | :reword | :reword_again => ann.open_tab("/inbox/{id}")
      :take_over | :close | :mark_fine | :flag | :drop_correction => sam.open_tab("/inbox/{id}")
      :pass | :send_back => sam.open_tab("/review/{id}/0")
    }

    for done in 0..=steps.size {
      if done == steps_before_message { cy.send(Server.questions.follow_up(id, "One more thing.")) }
      wait(2s)
      match steps.get(done) else break {
        :click(label) => tab.click(label)
        :type_in(label) => tab.type(label, "Yes.")
        :draft_is_returned => return_draft(admin, id)
      }
    }

    before = admin.send(Server.tickets.open(id))
    tab.click(button_for(task))
    expect admin.send(Server.tickets.open(id)) == before
    wait(2s)
    tab.click(button_for(task))
    expect admin.send(Server.tickets.open(id)) != before
  })
}
