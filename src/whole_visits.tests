import test_tabs { BrowserTab, css, role }
import server/scenarios { TestClient, wait }
import ../share/text_limits { SavedWording }
import ./account { sign_in_by_form, signed_in }
import ./main { play }
import ./questions
import ./scenes {
  about_a_message, about_the_wording, asked, cast, earn_passes, end_session, flag_reply, is_told,
  pass_draft, return_draft, reword_draft, submitted,
}
import ./tickets

// Every way that the screens let someone act on a conversation. Add a case for each new one.
type Task =
  | reply
  | take_over
  | rewrite
  | reword
  | reword_again
  | pass
  | send_back
  | close
  | mark_fine
  | flag
  | drop_correction
  | flag_in_sent_alone
  | solve

type Step = click(Text) | type_in(Text) | draft_is_returned

// What happens between opening the screen and pressing the button that saves.
table steps_of(task: Task) -> List<Step> {
  :reply                     => [:type_in("Your reply")]
  :take_over                 => [:draft_is_returned, :click("Take it over"), :type_in("Your reply")]
  :rewrite                   => [:draft_is_returned, :type_in("Your reply")]
  :reword                    => [:click("Reword"), :type_in("Your draft")]
  :reword_again              => [:click("Reword"), :click("Cancel"), :click("Reword"), :type_in("Your draft")]
  :pass or :send_back        => [:type_in("Private comment")]
  :mark_fine or :flag        => [:click("Check this reply"), :type_in("Private comment")]
  :close or :drop_correction => []
  :flag_in_sent_alone        => [:type_in("Private comment")]
  :solve                     => [:type_in("Add a message")]
}

table button_for(task: Task) -> Str {
  :reply or :take_over or :rewrite => "Submit for review"
  :reword or :reword_again         => "Save draft"
  :pass                            => "Pass and send"
  :send_back                       => "Return"
  :close                           => "Close the question"
  :mark_fine                       => "Mark Fine"
  :flag or :flag_in_sent_alone     => "Flag"
  :solve                           => "This is solved"
  :drop_correction                 => "Drop the correction"
}

table person_for(task: Task) -> Str {
  :reply or :rewrite or :reword or :reword_again => "ann"
  :solve => "cy"
  else   => "sam"
}

// A question that's ready for the task, and a tab that has just opened its screen.
data Scene { task: Task, id: Text, tab: BrowserTab, admin: TestClient }

fn Scene.new(task: Task) -> Scene {
  ((cy, ann, sam), admin) = (cast(), signed_in("admin"))
  id = asked(cy, subject: "The one")
  if task is :mark_fine | :flag | :drop_correction | :flag_in_sent_alone {
    earn_passes(cy, ann, sam, 5)
  }

  if task is not :reply and task is not :solve { _ = submitted(ann, id) }
  if task is :drop_correction { flag_reply(admin, id) }
  address = match task {
    :pass | :send_back => "/review/{id}/0"
    :flag_in_sent_alone => "/sent/{id}/0"
    :solve => "/questions/{id}"
    else => "/inbox/{id}"
  }

  // The first screen is somewhere to go Back to.
  tab = signed_in(person_for(task)).open_tab("/account")
  tab.visit(address)
  Scene { task, id, tab, admin }
}

fn Scene.ticket(self) -> tickets.Ticket { @admin.send(Server.tickets.open(@id)) }

// This comes from someone other than the tab's user.
fn Scene.add_message(self) {
  if @task is not :solve {
    return signed_in("cy").send(Server.questions.follow_up(@id, "And this."))
  }

  route = submitted(signed_in("ann"), @id, "Try this.", messages_read: @ticket().entries.size)
  if route is not :straight_out { pass_draft(@admin, @id) }
}

// Presses the task's button, and says whether that saved anything.
fn Scene.press(self) -> Bool {
  before = @ticket()
  @tab.click(button_for(@task))
  @ticket() != before
}

test "a message that comes at any point after a screen opens stops the first press, and no other"
    with scenarios, test_tabs {
  set_time_limit(5m)
  task = each(Task.all)
  steps = steps_of(task)
  steps_before_message = each(0..=steps.size)
  play(() => {
    scene = Scene(task)
    for done in 0..=steps.size {
      if done == steps_before_message { scene.add_message() }
      wait(2s)
      match steps.get(done) else break {
        :click(label) => scene.tab.click(label)
        :type_in(label) => scene.tab.type(label, "Yes.")
        :draft_is_returned => return_draft(scene.admin, scene.id)
      }
    }

    expect not scene.press()
    wait(2s)
    expect scene.press()
  })
}

// ## Whole visits

// What someone else does. Rewording is left out of a task that has no draft of someone else's.
type Change = nothing | message | rewording | rewording_and_back

// What the tab's user does meanwhile.
type Detour = stay | long_wait | other_button | reload | back | forward | sign_in_again | link

data Episode { is_typed_first: Bool, change: Change, is_change_first: Bool, detour: Detour }

// Takes those of the task's steps that are still to do, and says whether it typed anything.
fn Scene.get_ready(self) -> Bool {
  for step in steps_of(@task) {
    match step {
      :click(label) => if @tab.is_visible(label) { @tab.click(label) }
      :type_in(label) => @tab.type(label, "Yes.")
      :draft_is_returned => {}
    }
  }

  steps_of(@task).any(step => step is :type_in(_))
}

fn Scene.reword(self, text: SavedWording) {
  ticket = @ticket()
  was = ticket.held?.typed else panic("not held")
  reword_draft(signed_in("ann"), @id, text, was: was, messages_read: ticket.entries.size)
}

fn Scene.make(self, change: Change) {
  if change is :message { @add_message() }
  if change is :rewording | :rewording_and_back and @task is :pass | :send_back | :close {
    typed = @ticket().held?.typed else panic("not held")
    @reword(SavedWording.of("{typed} No.") else panic("too long"))
    wait(2s)
    if change is :rewording_and_back { @reword(typed) }
  }

  wait(2s)
}

// The change comes while they're away.
fn Scene.take_detour(self, detour: Detour, change: Change) {
  match detour {
    :back | :link => @tab.click("Your account")
    :forward => @tab.back()
    :sign_in_again => end_session(@tab, person_for(@task))
    else => {}
  }

  @make(change)
  match detour {
    :stay => {}
    :long_wait => wait(11m)
    :other_button => {
      for label in ["Take it on", "Take it over", "Hand it back"] {
        if @tab.is_visible(label) { @tab.click(label) }
      }

      if @task is :pass | :send_back { @tab.click(css(".queue [aria-current]")) }
    }
    :reload => @tab.reload()
    :back => @tab.back()
    :forward => @tab.forward()
    :sign_in_again => sign_in_by_form(@tab, person_for(@task), "a-password")
    :link => @return_by_links()
  }

  wait(2s)
}

fn Scene.return_by_links(self) {
  section: Str = match @task {
    :pass | :send_back => "/review"
    :flag_in_sent_alone => "/sent"
    :solve => "/questions"
    else => "/inbox"
  }

  @tab.click(css("a[href='{section}']"))
  link = css("a[href^='{section}/{@id}']:not(.button)")
  for folder in @tab.texts(role(:tab)) {
    if @tab.count(link) == 0 { @tab.click(css("[role=tab]", text: folder)) }
  }

  @tab.click(link)
}

test "the first press is stopped just if someone else has changed something during the visit" (
  task: Task,
  episodes: [Episode; 3],
) with scenarios, test_tabs {
  set_time_limit(15m)
  play(() => {
    scene = Scene(task)
    if steps_of(task).has(:draft_is_returned) { return_draft(scene.admin, scene.id) }
    wait(2s)

    var has_typed = false, has_new_message = false, is_reworded = false
    for episode in episodes {
      if episode.is_typed_first { has_typed = scene.get_ready() }
      if episode.is_change_first { scene.make(episode.change) }
      scene.take_detour(
        episode.detour,
        if episode.is_change_first { :nothing } else { episode.change },
      )

      if episode.change is :message { has_new_message = true }
      if episode.change is :rewording | :rewording_and_back and task is :pass | :send_back {
        is_reworded = true
      }

      // Only a link that brings no words back starts a new visit.
      if episode.detour is :link and not has_typed {
        (has_new_message, is_reworded) = (false, false)
      }
    }

    _ = scene.get_ready()
    if has_new_message or is_reworded {
      expect not scene.press()
      expect is_told(scene.tab, about_a_message) == has_new_message
      expect is_told(scene.tab, about_the_wording) == is_reworded
      for step in steps_of(task) {
        if step is :type_in(label) { expect scene.tab.value(label) == "Yes." }
      }
    }

    expect scene.press()
  })
}
