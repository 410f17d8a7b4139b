// A session's downloads in the order that they were requested, to search by the clock.
import ./session { Download, Ms, Session }

spec fn is_in_request_order(requests: [Download]) -> Bool {
  every later in 0..requests.size {
    every earlier in 0..later { requests[earlier].requested <= requests[later].requested }
  }
}

pub spec fn are_requests_of(session: Session, requests: [Download]) -> Bool {
  is_permutation(requests, session.downloads()) and is_in_request_order(requests)
}

pub fn requests_of(session: Session) -> List<Download> {
  claim are_requests_of(session, result)

  session.downloads().sorted_by(download => download.requested)
}

pub fn made_between(requests: [Download], from: Ms, to: Ms) -> [Download] {
  proved require is_in_request_order(requests)
  claim every request in result { requests.has(request) and from <= request.requested < to }
  claim every request in requests {
    if from <= request.requested < to { result.has(request) }
  }

  later = requests[requests.partition_point(request => request.requested < from)..]
  later[..later.partition_point(request => request.requested < to)]
}
