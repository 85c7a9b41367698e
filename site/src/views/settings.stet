import ../desks
import ./holidays { Holidays }
import ./hours_form { HoursForm }
import ./promises_form { PromisesForm }

// Each form starts over when what it edits has been saved, here or in another tab.
pub view Settings() {
  <div class="settings">
    <section id="hours">
      <h2>"Opening hours"</h2>
      <p>"Only these minutes count. A change applies from now on, and never rewrites the past."</p>
      <HoursForm key={(desks.current.hours.week, desks.current.zone_name)}/>
    </section>
    <section id="promises">
      <h2>"Promises"</h2>
      <p>
        "In working hours. A ticket keeps the promise that it was given until its priority changes."
      </p>
      <PromisesForm key={desks.current.promises}/>
    </section>
    <section id="holidays">
      <h2>"Holidays"</h2>
      <p>"The whole day is excused. If you add today, the rest of it is."</p>
      <Holidays/>
    </section>
  </div>
}
