// A household's own screen.
import ../../src/households
import ./layout { Field, Shell }

view EggsScreen() at "/" in Shell {
  live status = await Server.households.my_status()

  if @status is none {
    <JoinForm/>
  } else {
    <p class="alert">"You've asked to join. The keeper hasn't let you in yet."</p>
  }
}

view JoinForm() {
  <h1>"Join the round"</h1>
  <form class="card" on.submit={await Server.households.ask_to_join(form)}>
    <Field label="Household name" name="name" placeholder="The Okafors, Mill Lane" required/>
    <button class="primary">"Ask to join"</button>
  </form>
}
