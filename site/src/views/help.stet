// Explains the idea and its limits, for someone who hasn't met it in class yet.
import icons { Icon }
import widgets/dialog

pub view HelpButton(on.open) {
  <button class="ghost icon" aria-label="How it works" data-tip="How it works" on.click={on.open()}>
    <Icon name={icons.circle_question_mark}/>
  </button>
}

pub view Help(on.close) {
  <dialog.Dialog class="help" aria-label="How it works" on.close={on.close()}>
    <h2>"Could these lavas have come from one magma?"</h2>
    <p>
      "As a magma cools, crystals grow in it and sink. They're richer than the liquid in some oxides and poorer in others, so the liquid that's left keeps changing. Each eruption takes a sample of it."
    </p>
    <ol>
      <li>
        <b>"Rocks. "</b>
        "Enter your analyses, or use a practice series. Those are invented, and each can score over 95 once any rock that doesn't belong is left out."
      </li>
      <li>
        <b>"Crystallize. "</b>
        "Choose a parent. For each stage, set how many of its 100 grams crystallize, and trade the minerals' shares. A bend in the rocks' trend usually means a new stage."
      </li>
      <li>
        <b>"Teams. "</b>
        "Save your explanation, and swap files with the other teams to see whose fits best."
      </li>
    </ol>
    <p>
      "Each rock is compared with the liquid on the path that's most like it. Misses are measured against a tolerance for each oxide, so phosphorus counts for as much as silica."
    </p>
    <p>
      <b>"Aiming. "</b>
      "To tell whether the minerals are wrong or only their shares, choose a rock under a stage's “Aim at…”. Least squares finds the amount and shares that end the stage closest to it, without moving a held share. If the typical miss, m, is still over one tolerance, it names minerals that would help. The proposed path is dashed, and nothing changes until you try it. Aim the stages in order, with few minerals, since seven can match almost any rock."
    </p>
    <p>
      "A high score shows that the chemistry adds up, and not that it happened. Real minerals change composition as a magma cools, and nothing here knows which of them can grow together. Check yours against your thin sections."
    </p>
    <footer><button class="primary" on.click={on.close()}>"Got it"</button></footer>
  </dialog.Dialog>
}
