// The screen that stays open all night.
import ../rules/family { Twin }
import ../state
import ./bottle_shelf { BottleShelf }
import ./duty_bar { BeginNight, DutyBar }
import ./feed_plan { PlanSummary, PlanTable }
import ./question { Questions }
import ./twin_card { TwinCard }

pub view Tonight() {
  if state.duty is some(duty) { <DutyBar duty={duty}/> }
  <div class="tonight" class.has-plan={state.plan is not none}>
    if state.plan is some(plan) { <div class="outlook"><PlanSummary plan={plan}/></div> }
    <div class="nursery">
      if state.tonight is some(night) {
        <div class="twins">
          for twin in Twin.all { <TwinCard twin={twin} night={night}/> }
        </div>
        <Questions night={night}/>
      } else {
        <BeginNight/>
      }
    </div>
    <BottleShelf/>
    if state.plan is some(plan) { <div class="ahead"><PlanTable plan={plan}/></div> }
  </div>
}
