test "a report is delivered once, in the hour that it arrives" {
  slow = Report { laptop: 0, status: :healthy, sent_at: 1, arrives_at: 9 }
  fast = Report { laptop: 0, status: :faulty, sent_at: 2, arrives_at: 3 }
  var post = Post.new()
  post.send(slow)
  post.send(fast)
  expect post.deliver(2).is_empty()
  expect post.deliver(3) == [fast]
  expect post.deliver(8).is_empty()
  expect post.deliver(9) == [slow]
  expect post.deliver(10).is_empty()
}
