// What a coordinator sees until the school has a term.

pub view FirstSteps() {
  <h1>"Let's set up your school"</h1>
  <ol class="first-steps card">
    <li>
      <a href="/setup/terms">"Add a term"</a>
      ", with the hours that each family owes and the fee for missing one."
    </li>
    <li><a href="/setup/families">"Add the families"</a> ", and invite their parents."</li>
    <li>
      <a href="/account">"Enter your name"</a> ", which parents see on the hours that you approve."
    </li>
  </ol>
}
