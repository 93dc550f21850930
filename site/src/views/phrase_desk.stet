// Where the player enters a phrase, and sees how the wheels measure up to it.
import ./fit_buttons { FitButtons }
import ./opening_buttons { OpeningButtons }
import ./phrase_field { PhraseField }
import ./phrase_verdict { PhraseVerdict }
import ./roll { Roll }
import ./wish_fields { WishFields }
import ./wish_verdict { WishVerdict }

pub view PhraseDesk() {
  <section aria-labelledby="phrase-title">
    <header>
      <h2 id="phrase-title">"Fit a phrase"</h2>
      <p class="muted">"Type or draw how a tune begins, and hear how the wheels would go on."</p>
    </header>
    <div class="desk">
      <div class="entry">
        <PhraseField/>
        <Roll/>
      </div>
      <div class="side">
        <OpeningButtons/>
        <WishFields/>
        <FitButtons/>
        <PhraseVerdict/>
      </div>
      <WishVerdict/>
    </div>
  </section>
}
