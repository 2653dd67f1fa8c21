From ops@registry.example Thu Jan  7 00:00:00 2027
From: ops@registry.example
Subject: snapshot-4294967295
MIME-Version: 1.0
Content-Type: multipart/mixed; boundary=cut

--cut

The latest snapshot is attached.
--cut
Content-Type: text/plain; charset=utf-8
Content-Disposition: attachment; filename=registry.txt

serial 4294967295
alder.example ns1.host.example
birch.example ns1.host.example
end of snapshot

--cut--

From ops@registry.example Thu Jan  7 06:00:00 2027
From: ops@registry.example
Subject: snapshot-2
MIME-Version: 1.0
Content-Type: multipart/mixed; boundary=cut

--cut

The latest snapshot is attached.
--cut
Content-Type: text/plain; charset=utf-8
Content-Disposition: attachment; filename=registry.txt

serial 2
alder.example ns2.host.example
cedar.example ns1.host.example
end of snapshot

--cut--

