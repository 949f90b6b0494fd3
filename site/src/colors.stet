// Each delivery keeps one color wherever its milk goes. The colors are in style.css.
import ./rules/milk { Milk, Source }
import ./rules/plan { Plan }

const delivery_colors = 12
const stock_colors = 3

pub fn color_class(plan: Plan, source: Source) -> HtmlName {
  match source {
    :stock(tank) => "stock-{tank.floor_mod(stock_colors)}"
    :surplus(_, _) => "surplus"
    :delivery(id) => {
      earlier = plan.carry.labels.count(label => label.job < id) + plan.jobs.count(
        job => job.kind() == :delivery and job.id < id and not plan.is_locked(job)
      )
      "milk-{earlier % delivery_colors}"
    }
  }
}

// A bar that's divided as this milk is.
pub view MixBar(plan: Plan, milk: Milk) {
  <span class="mix-bar">
    for portion in milk.portions key portion.origin.source {
      <span
        class={color_class(plan, portion.origin.source)}
        style.flex-grow={portion.liters}
      ></span>
    }
  </span>
}
