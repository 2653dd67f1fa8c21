From ops@registry.example Thu Jan  7 12:00:00 2027
From: ops@registry.example
Message-ID: <1@registry.example>
MIME-Version: 1.0
Content-Type: multipart/mixed; boundary=cut

--cut

The latest snapshot is attached.
--cut
Content-Type: text/plain; charset=utf-8
Content-Disposition: attachment; filename=registry.txt

serial 1
alder.example ns1.host.example
end of snapshot

--cut--

From ops@registry.example Thu Jan  7 18:00:00 2027
From: ops@registry.example
Message-ID: <3@registry.example>
MIME-Version: 1.0
Content-Type: multipart/mixed; boundary=cut

--cut

The latest snapshot is attached.
--cut
Content-Type: text/plain; charset=utf-8
Content-Disposition: attachment; filename=registry.txt

serial 3
dogwood.example ns1.host.example
end of snapshot

--cut--

