// The first screen, which lists the recoveries.
import locale
import ../../src/account
import ../../src/recoveries
import ./layout { Field, Shell }

view Home() at "/" in Shell {
  live me = await Server.account.me()
  live listed = await Server.recoveries.list()

  <main class="flow">
    <h1>"Recoveries"</h1>
    <ul class="list">
      for recovery in @listed {
        <li>"{recovery.details.glider}, by {locale.date_time(recovery.deadline)}"</li>
      }
    </ul>
    if @me.may_decide {
      <form
        on.submit={
          _ = await Server.recoveries.open(form)
          form.reset()
        }
      >
        <Field label="Glider" name="glider" required/>
        <Field label="Deadline" name="deadline" type="datetime-local" required/>
        <button class="primary">"Open recovery"</button>
      </form>
    }
  </main>
}
