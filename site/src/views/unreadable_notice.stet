// Offers each saved inspection that couldn't be read, since it may be a day's work.
import browser
import icons { Icon }
import widgets/dialog
import ../state/unreadable

action ask_to_discard(text: Text) {
  skip if running

  if await dialog.confirm(
    "Discard this text for good?",
    detail: "It may have findings that are nowhere else, and Undo can't bring it back.",
    accept: "Discard it",
    is_destructive: true,
  ) {
    unreadable.discard(text)
  }
}

pub view UnreadableNotice() {
  if unreadable.texts.is_empty() { return }
  <div class="unreadable alert warning" role="alert">
    <p>
      "An inspection that was saved in this browser couldn't be read, so the page went on with another. What was stored is kept until you discard it."
    </p>
    <ul>
      for index, text in unreadable.texts key text {
        number = index + 1
        <li>
          <button
            class="small"
            on.click={Files.download(File([text], "Unreadable inspection {number}.json"))}
          >
            <Icon name={icons.download}/>"Download text {number}"
          </button>
          <button
            class="ghost small"
            aria-label="Discard text {number}"
            on.click={ask_to_discard(text)}
          >
            "Discard"
          </button>
          <small>{text.char_count().with_noun("character", "characters")}</small>
        </li>
      }
    </ul>
  </div>
}
