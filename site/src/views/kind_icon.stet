import icons { Icon }
import ../rules/plan { Kind }

table drawing(kind: Kind) -> icons.Drawing {
  :line   => icons.phone_incoming
  :menu   => icons.grip
  :team   => icons.headset
  :ending => icons.phone_off
}

pub view KindIcon(kind: Kind) {
  <Icon name={drawing(kind)}/>
}
