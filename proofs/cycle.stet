// Why a turn's offers go to different creators, and why a cycle's offers reach every waiting video.

part of queues

proof fn near_offers_differ(earlier: Int, later: Int, creators: Int) {
  require 0 <= earlier < later < earlier + creators

  claim earlier % creators != later % creators
}
