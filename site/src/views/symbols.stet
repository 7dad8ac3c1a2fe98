// The small signs that every screen shares.
import icons { Icon }
import ../rules/finding { Kind }
import ../rules/priority { Priority }

pub view KindIcon(kind: Kind) {
  match kind {
    :burrow => <Icon name={icons.paw_print}/>
    :crack => <Icon name={icons.zap}/>
    :slide => <Icon name={icons.trending_down}/>
    :wet_ground => <Icon name={icons.droplet}/>
  }
}

pub view PriorityBadge(priority: Priority) {
  <span class="priority" data-priority={priority}>{priority.label}</span>
}
