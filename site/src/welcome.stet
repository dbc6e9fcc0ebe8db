// What a visitor sees: what the table is, and the form to sign in.
import icons { Icon }
import ./sign_in { SignInForm }

pub view Welcome() {
  <div class="welcome">
    <div class="stack">
      <div class="grove" aria-hidden="true">
        for size in [2, 3, 4, 5] {
          <span style.font-size="{size}rem"><Icon name={icons.tree_pine} class="cedar"/></span>
        }
      </div>
      <h1>"The Growers' Volume Table"</h1>
      <p>
        "How much wood is in a standing cedar? Our table answers from the trees that members have felled, and says how far to trust each figure."
      </p>
      <p class="row">
        <span class="badge success">"Measured"</span>
        <span class="badge warning">"Estimate"</span>
        <span class="badge danger">"Suspicious"</span>
      </p>
    </div>
    <SignInForm/>
  </div>
}
