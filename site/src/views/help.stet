// How to play.
import widgets/dialog

pub view Help(on.close) {
  <dialog.Dialog class="help" aria-label="How to play" on.close={on.close()}>
    <h2 tabindex="-1" autofocus>"How to play"</h2>
    <p>
      "Tuesday ends when three people who remember light the lamp, ring the bell and open the tide "
      "gate on the same midnight. Each has to be in place at 10 pm, with the right thing in hand."
    </p>
    <dl>
      <dt>"Learn the day"</dt>
      <dd>
        "Choose a place on the map, even the one you're at, and two hours pass. Talking, taking and "
        "giving take no time. Once you've seen a hidden thing found, you can get it at any hour."
      </dd>
      <dt>"Sleepers are clockwork"</dt>
      <dd>
        "They only change course when something reaches them: a gift, a thing that's missing, or a "
        "friend who doesn't turn up. At midnight they reset, and so does everything in your pockets."
      </dd>
      <dt>"The wakened are not"</dt>
      <dd>
        "They'll do you one favor at a time, using only what they remember, so compare notes. They "
        "also chase their own wishes. After a perfect day they may prefer the loop, refuse you, and "
        "pocket the things that you need, until you give them a reason to want tomorrow."
      </dd>
      <dt>"Hear their story"</dt>
      <dd>
        "Anyone who remembers can tell you what they've seen, and how each day's job or delivery "
        "turned out. It takes no time and changes nobody's plans. Your notebook takes it in, and the "
        "Journal keeps it as it was told, so ask again for what's new. Someone who prefers the loop "
        "stops at their first perfect day."
      </dd>
      <dt>"The last Tuesday counts"</dt>
      <dd>"You can be out in three days. Getting all seven ready for Wednesday takes longer."</dd>
    </dl>
    <footer><button class="primary" on.click={on.close()}>"Back to Tuesday"</button></footer>
  </dialog.Dialog>
}
