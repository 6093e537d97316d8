// What the screens share.
import avatar { Avatar }
import icons { Icon }
import router
import widgets/dialog
import widgets/toasts
import widgets/tooltips
import ../../src/account
import ../../src/flock
import ../../src/overview
import ./sign_in { SignInAgain }
import ./words { household_number }

// Goes around every screen.
pub view Layout(children: view()) {
  <title>"Egg Round"</title>
  if Server.session_ended { <SignInAgain/> }

  // An invisible screen keeps its typing and its scroll position.
  <div class.signed-out={Server.session_ended}>children()</div>

  // The last title wins, and the screen's may be private.
  if Server.session_ended { <title>"Sign in again"</title> }
}

// Goes around what a visitor can see.
pub view VisitorLayout(children: view()) in Layout { <Doorstep>children()</Doorstep> }

pub view Doorstep(children: view()) {
  <main class="flow narrow doorstep">
    <div class="masthead">
      <Icon name={icons.egg}/>
      <strong>"Egg Round"</strong>
      <p>
        "When the hens lay too few, whoever went short before goes first, after anyone left with no eggs twice running."
      </p>
    </div>
    children()
  </main>
}

// Goes around the screens that need an account.
pub view Shell(children: view()) in Layout {
  live name = await Server.account.my_name()
  live is_keeper = await Server.account.is_staff()
  live flock_name = await Server.flock.name()
  live has_household = await Server.overview.has_own()

  task live { await Server.follow_changes() }

  <div class="shell">
    <header>
      <a class="brand" href="/"><Icon name={icons.egg}/>{@flock_name}</a>
      if @is_keeper {
        <nav>
          <NavLink to="week"><Icon name={icons.egg}/>"This week"</NavLink>
          <NavLink to="households"><Icon name={icons.house}/>"Households"</NavLink>
          <NavLink to="money"><Icon name={icons.coins}/>"Money"</NavLink>
          <NavLink to="history"><Icon name={icons.chart_column}/>"History"</NavLink>
          <NavLink to="flock"><Icon name={icons.bird}/>"Flock"</NavLink>
          if @has_household {
            <NavLink to=""><Icon name={icons.shopping_basket}/>"My eggs"</NavLink>
          }
        </nav>
      }
      <div class="row">
        <a href="/account" aria-label="Your account"><Avatar name={@name}/></a>
        <button class="ghost small" on.click={Server.sign_out("/")}>"Sign out"</button>
      </div>
    </header>
    <main class="flow">children()</main>
  </div>
  <dialog.ConfirmDialog/>
  <toasts.ToastList/>
  <tooltips.Tooltips/>
}

view NavLink(to: Str, children: view()) {
  <a href="/{to}" aria-current={if (router.segments().first() else "") == to { "page" }}>
    children()
  </a>
}

// How a keeper's lists name a household. Names are free, so only the number tells two apart.
// A name may even be invisible, so the number is part of the link.
pub view HouseholdLink(id: Str, number: Int, name: Str) {
  <a class="household" href="/households/{id}">
    <span class="badge">{household_number(number)}</span>
    <span class="name">{name}</span>
  </a>
}

// An input and its label. If what's typed is refused, Stet puts the reason after the label, inside
// the div.
pub view Field(label: Str, ...input) {<div><label>{label} <input .../></label></div>}

pub view CartonsField(...input) {
  <Field label="Cartons a week" type="number" inputmode="numeric" min="0" required .../>
}
