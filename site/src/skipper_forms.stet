// The forms in which a pilot lists a skipper and corrects one.
import editing { Draft }
import ../../share/cutoffs { Deadline, Needs }
import ../../share/sheet { Sheet }
import ../../share/skipper { Skipper }
import ../../src/directory { Known }
import ../../src/skippers { Contact }
import ./clock
import ./form_dialog { Buttons, FormDialog }
import ./layout { Field }
import ./skipper_picker { SkipperPicker }
import ./times

pub view AddSkipperForm(sheet: Sheet, on.close) {
  var draft = Draft<Contact>.blank()

  fn fill_in(known: Known) {
    @draft.profile.name.set(known.name)
    @draft.profile.boat.set(known.boat)
    @draft.profile.port.set(known.port)
    @draft.profile.needs.notice.set(known.notice)
    @draft.phone.set(known.phone)
    Window.focus("travel")
  }

  <FormDialog title="Add a skipper" on.close={on.close()}>
    <SkipperPicker sheet={sheet} on.pick={fill_in(value)}/>
    <form
      edits={edit @draft}
      key={sheet.id}
      on.submit={
        _ = await Server.skippers.add(sheet.id, form)
        on.close()
      }
    >
      <ContactFields contact={edit @draft}/>
      <CutoffPreview needs={@draft.profile.needs.value()} deadline={sheet.deadline}/>
      <Buttons submit="Add to the sheet" on.cancel={on.close()}/>
    </form>
  </FormDialog>
}

pub view EditSkipperForm(sheet: Sheet, skipper: Skipper, on.close) {
  var draft = Draft.of(Contact { profile: skipper.profile, phone: skipper.phone else "" })
  var restarts_notice = false

  <FormDialog title="Edit {skipper.profile.name}" on.close={on.close()}>
    <form
      edits={edit @draft}
      key={skipper.id}
      on.submit={
        await Server.skippers.update(sheet.id, skipper.id, form)
        on.close()
      }
    >
      <ContactFields contact={edit @draft}/>
      if sheet.is_booked(skipper) {
        <label>
          <input type="checkbox" name="restarts_notice" checked={edit @restarts_notice}/>
          "Count their notice from now"
        </label>
        <TripPreview
          needs={@draft.profile.needs.value()}
          restarts_notice={@restarts_notice}
          boat={skipper}
          sheet={sheet}
        />
      } else {
        <CutoffPreview needs={@draft.profile.needs.value()} deadline={sheet.deadline}/>
      }
      <Buttons submit="Save" on.cancel={on.close()}/>
    </form>
  </FormDialog>
}

view ContactFields(edit contact: Draft<Contact>) {
  <div class="pairs">
    <Field label="Skipper" value={edit @contact.profile.name} required autocomplete="off"/>
    <Field label="Boat" value={edit @contact.profile.boat} required autocomplete="off"/>
    <Field label="Phone" type="tel" value={edit @contact.phone} autocomplete="off"/>
    <Field label="Home port" value={edit @contact.profile.port} autocomplete="off"/>
    <Field
      label="Hours of notice"
      inputmode="decimal"
      value={edit @contact.profile.needs.notice}
      required
    />
    <Field
      id="travel"
      label="Hours of travel"
      inputmode="decimal"
      value={edit @contact.profile.needs.travel}
      required
    />
  </div>
}

view CutoffPreview(needs: Needs?, deadline: Deadline) {
  if needs is some(needed) {
    cutoff = needed.cutoff(deadline)
    <p class="alert preview" class.danger={not needed.is_in_time(clock.now, deadline)}>
      "Their cutoff is {times.day_and_time(cutoff)}, {times.from_now(cutoff, clock.now)}."
    </p>
  } else {
    <p class="alert preview">
      "Notice runs from their yes to casting off, and travel from there to the glider."
    </p>
  }
}

// What the confirmed boat's times would be if these hours were saved now.
view TripPreview(needs: Needs?, restarts_notice: Bool, boat: Skipper, sheet: Sheet) {
  live state = sheet.boat_state(boat)

  <p class="trip-rules muted">
    "A changed notice counts from the moment you save it, and so does the same one if you tick the box. "
    "No other edit moves when they cast off. "
    "Travel is the whole trip from casting off, and not what's left of it."
  </p>
  if @state is :gone_back | :ask_again {
    <p class="alert preview danger">"They have to be asked again before they cast off."</p>
  } else if @state is :going(booking) and needs is some(needed) {
    start = booking.start_after_edit(boat, needed, restarts_notice, clock.now)
    arrival = needed.arrival(start)
    is_overdue = clock.now > arrival
    margin: Text = if is_overdue { "overdue" } else { times.margin(arrival, sheet.deadline) }
    <p
      class="alert preview"
      class.danger={is_overdue or not needed.is_in_time(start, sheet.deadline)}
    >
      "Casting off {times.day_and_time(needed.departure(start))}. Alongside by {times.day_and_time(arrival)}, {margin}."
    </p>
  }
}
