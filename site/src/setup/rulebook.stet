// The sample rules, with the distances that the engineer can change.
import ../rules/crossing { Distances, Rule }
import ../rules/finding { Condition, Kind }
import ../state/work
import ../views/symbols { KindIcon, PriorityBadge }
import ./distance_slider { DistanceSlider }

pub view Rulebook() {
  live distances = work.current.distances

  <section class="panel setting">
    <h2>"Sample rules for lining up"</h2>
    <p>
      "When two findings on opposite sides are near enough, both go one step above the worse of them, and at least to the rule's level. These rules are examples, and no agency's standard."
    </p>
    for rule in Rule.all {
      pairs = work.report.crossings().count(it => it.rule == rule)
      <div class="rule">
        <h3>{rule.label}<span>"at least " <PriorityBadge priority={rule.floor}/></span></h3>
        <p>"{rule.pairs}. " <b>"{pairs.with_noun("pair", "pairs")} now."</b></p>
        <DistanceSlider
          name={rule.label}
          feet={@distances.of_rule(rule)}
          on.set={work.change(it => it.distances.of_rule(rule) = value)}
        />
      </div>
    }
    <div class="rule">
      <h3>"Same stretch"</h3>
      <p>
        "Findings this close are repaired together, on either side. "
        <b>"{work.report.stretches.size.with_noun("stretch", "stretches")} now."</b>
      </p>
      <DistanceSlider
        name="Same stretch"
        feet={@distances.same_stretch}
        on.set={work.change(it => it.distances.same_stretch = value)}
      />
    </div>
    <div>
      <button
        disabled={@distances == Distances {}}
        on.click={work.change(it => it.distances = Distances {})}
      >
        "Use the sample distances"
      </button>
    </div>
  </section>
}

pub view OwnPriorities() {
  <section class="panel setting">
    <h2>"What each finding is by itself"</h2>
    <div class="kinds">
      for kind in Kind.all {
        <div>
          <h3><KindIcon kind={kind}/>{kind.label}</h3>
          for it in Condition.all {
            if it.kind == kind { <p>{it.label}<PriorityBadge priority={it.priority}/></p> }
          }
        </div>
      }
    </div>
  </section>
}
