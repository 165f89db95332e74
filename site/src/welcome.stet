// What a visitor sees first, and the rules in brief.
import router
import ./board { Board }
import ./sign_in { SignInForm }

pub view Welcome() {
  <main class="welcome">
    <div class="stack">
      <h1 class="sr-only">"Now Serving Whom"</h1>
      <Board caption="Now serving" text="whom?">
        <p>"A guessing game for friends, and one unhelpful clerk."</p>
      </Board>
    </div>
    <div class="form stack">
      if router.segments() is ["games", _] {
        <p class="alert">"Sign in or create an account, and you'll go straight to the game."</p>
      }
      <SignInForm/>
    </div>
    <HowToPlay/>
  </main>
}

pub view HowToPlay() {
  <ol class="steps" aria-label="How to play">
    <li>
      <strong>"The clerk picks a secret rule."</strong>
      "Say, most vowels first, with ties settled by last letter. After that, it's the alphabet."
    </li>
    <li>
      <strong>"The others hand in words."</strong>
      "Once all the tickets are in, they're called in the rule's order."
    </li>
    <li>
      <strong>"Aim for the middle."</strong>
      "The ticket that's called exactly in the middle earns a point. With an even count, both do."
    </li>
    <li>
      <strong>"Name the rule."</strong>
      "After six rounds, the whole rule earns 3 points, and its first test alone earns 2."
    </li>
  </ol>
}
