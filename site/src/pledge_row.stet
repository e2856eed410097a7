// One chore in an offer.
import ../../share/deal { Pledge }
import ../../share/money { dollars }

pub view PledgeRow(pledge: Pledge) {
  <li>
    <div>
      <strong>"{pledge.job.title} · {dollars(pledge.job.credit)}"</strong>
      <small>{pledge.job.details}</small>
    </div>
  </li>
}
