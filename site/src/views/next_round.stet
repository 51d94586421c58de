// Where the replies stand, and the button that runs the next round.
import icons { Icon }
import ../desk
import ../reports/next_round { depth_label, forecast, obstacle }
import ../reports/reply_csv { awaited_csv }
import ../rules/candidate { Status }
import ./download { download_csv }
import ./release { ReleaseMenu }
import ./reply_import { ReplyImport }

pub view NextRound(on.run) {
  var is_importing = false
  live number = desk.current.rounds.size + 1
  live blocker = obstacle(desk.current)

  fn run() {
    if desk.attempt((edit office) => if obstacle(office) is none { office.run_round() }) {
      on.run()
    }
  }

  <aside class="next-round screen-only" aria-label="Next round">
    <div class="summary">
      <div class="row"><h2>"Next: round {@number}"</h2><StatusCounts/></div>
      <p class="forecast muted">{@blocker else forecast(desk.current)}</p>
    </div>
    <ConversionDepth/>
    <button class="primary" disabled={@blocker is not none} on.click={run()}>
      <Icon name={icons.play}/>"Run round {@number}"
    </button>
    if not desk.current.candidates.is_empty() {
      <ReplyTools on.start_import={@is_importing = true}/>
    }
  </aside>
  if @is_importing { <ReplyImport on.close={@is_importing = false}/> }
}

view ReplyTools(on.start_import) {
  <div class="row reply-tools">
    <button
      class="ghost"
      disabled={not desk.current.candidates.any(it => it.is_awaited())}
      on.click={download_csv("awaited", awaited_csv(desk.current.candidates))}
    >
      <Icon name={icons.download}/>"Download the awaited"
    </button>
    <button class="ghost" on.click={on.start_import()}>
      <Icon name={icons.upload}/>"Import replies"
    </button>
    <ReleaseMenu/>
  </div>
}

view StatusCounts() {
  live statuses = desk.current.candidates.map(Status.of)

  for status in Status.all {
    <span class="badge">"{@statuses.count(it => it == status)} {status.name}"</span>
  }
}

pub view ConversionDepth() {
  live order = desk.current.college.conversion_order

  if not @order.is_empty() {
    <label>
      "Convert unfilled places"
      <select
        value={desk.current.college.converting().size}
        on.change={desk.attempt((edit office) => office.set_conversion_depth(value))}
      >
        for depth in 0..=@order.size {
          <option value="{depth}">{depth_label(@order, depth)}</option>
        }
      </select>
    </label>
  }
}
