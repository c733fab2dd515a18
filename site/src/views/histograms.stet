// Each channel's histogram before and after, with the tones that were crushed or skipped.
import ../rules/color { Channel }
import ../rules/tones
import ../state/darkroom
import ./skyline { skyline, ticks }

const bar_height = 40.0

pub view Histograms() {
  <section class="histograms" aria-label="Histograms">
    for channel in Channel.all { <ChannelHistogram channel={channel}/> }
    <p>
      "Gray is before, and color is after. "
      <b class="crushed">"Crushed"</b>
      " tones were merged with another. "
      <b class="skipped">"Skipped"</b>
      " levels are the gaps left by stretching."
    </p>
  </section>
}

view ChannelHistogram(channel: Channel) {
  live before = darkroom.before.get(channel)
  live after = darkroom.print.histograms.get(channel)
  live table = darkroom.tables.get(channel)
  live crushed = tones.crushed(@before, @table)
  live skipped = tones.skipped(@before, @table)
  live counted: Text = if darkroom.is_painted {
    "{@after.counts.sum().with_commas()} pixels"
  } else {
    "the preview"
  }

  // The scale comes from the original, so that it holds still during a drag.
  live full = (@before.counts.max() else 0) * 5 / 4

  <figure id="histogram-{channel.name}" class="ink-{channel.name}">
    <figcaption>
      <strong>{channel.label}</strong>
      if darkroom.is_painted {
        <span>"{@after.tones().size} of {@before.tones().size} tones left"</span>
        <span class="end" class.crushed={not @crushed.is_empty()}>"{@crushed.size} crushed"</span>
        <span class.skipped={not @skipped.is_empty()}>"{@skipped.size} skipped"</span>
      } else {
        <span>"– tones left"</span>
        <span class="end">"– crushed"</span>
        <span>"– skipped"</span>
      }
    </figcaption>
    <svg
      viewBox="-3 {-bar_height} 262 {bar_height + 7.0}"
      preserveAspectRatio="none"
      role="img"
      aria-label="{channel.label} histogram of {@counted}"
    >
      <path class="before" d={skyline(@before.counts, @full, bar_height)}/>
      <path class="after" d={skyline(@after.counts, @full, bar_height)}/>
      <g transform="translate(0 2) scale(1 3.5)">
        <path class="skipped" d={ticks(@skipped)}/>
        <path class="crushed" d={ticks(@crushed.map(tone => @table.outputs[tone]))}/>
      </g>
    </svg>
  </figure>
}
