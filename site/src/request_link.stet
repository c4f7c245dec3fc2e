// A request as a table's row names it.
import ../../src/summaries { Summary }
import ./paths { FolderName }

pub view RequestLink(request: Summary) {
  <span class="two-lines request-link">
    <a class="row-link" href="/requests/{request.id}"><FolderName path={request.folder}/></a>
    <small>{request.researcher}</small>
  </span>
}
