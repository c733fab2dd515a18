// A color's three levels, each in its channel's ink.
import ../rules/color { Channel, Color }

pub view Levels(shown: Color) {
  for channel in Channel.all { <b class="ink-{channel.name}">" {shown.get(channel)}"</b> }
}
