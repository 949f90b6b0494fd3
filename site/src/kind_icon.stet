import icons { Icon }
import ./rules/plant { Kind }

pub view KindIcon(kind: Kind) {
  match kind {
    :delivery => <Icon name={icons.truck}/>
    :pasteurizing => <Icon name={icons.flame}/>
    :bottling => <Icon name={icons.milk}/>
    :wash => <Icon name={icons.droplets}/>
  }
}
