// How a chore is shown, wherever it comes up.
import ../../src/chores { ListedChore }

pub view ChoreText(listed: ListedChore) {
  <span class="chore-text">
    <span>
      <strong>{listed.chore.job.title}</strong>
      if listed.chore.is_urgent { " " <span class="badge danger">"Urgent"</span> }
    </span>
    <small class="muted">{listed.chore.job.details}</small>
  </span>
}
