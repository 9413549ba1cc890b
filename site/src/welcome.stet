// What a visitor sees: the sign-in form, and examples of how the working out goes.
import icons { Icon }
import widgets/tabs
import ../../share/sheet { Line }
import ./examples { Example }
import ./layout { Layout }
import ./reasoning { Reasoning }
import ./sign_in { SignInForm }
import ./tally_sheet { TallySheet }

pub view Welcome() {
  <main class="welcome">
    <div class="pitch">
      <p class="name"><Icon name={icons.tally_5}/>"Shearing Tally"</p>
      <p class="slogan">"Lost a count? The totals still know it."</p>
      <p>
        "Shearers hand in their tallies, and the farmer enters the size of each mob. Subtraction fills the gaps, and the crew boss sees the reasoning before the day is accepted."
      </p>
      <div class="sample wide-only"><TallySheet board={Example.chain.board()} lit={none}/></div>
      <a href="/how-it-works">"See how it works"</a>
    </div>
    <div class="form-side"><SignInForm/></div>
  </main>
}

view HowItWorks(edit example: Example = :lost) at "/how-it-works" in Layout {
  live board = @example.board()
  var lit: Line? = none

  <title>"How it works"</title>
  <main class="flow guide">
    <header>
      <h1>"How it works"</h1>
      <a class="button" href="/">"Go to your days"</a>
    </header>
    <p>
      "A shearer's counts add up to their day total, and a mob's counts add up to its size. When just one count in a known total is blank, it has to be what's left."
    </p>
    <tabs.Tabs
      id="examples"
      aria-label="Examples"
      items={Example.all}
      selected={@example}
      on.select={@example = value}
    >
      view label(it) { {it.title} }
    </tabs.Tabs>
    <tabs.Panel id="examples">
      <div class="stack">
        <p>{@example.story}</p>
        <TallySheet board={@board} lit={@lit}/>
        <Reasoning board={@board} lit={edit @lit}/>
      </div>
    </tabs.Panel>
  </main>
}
